.profiles { display: grid; grid-template-columns: repeat(auto-fit, minmax(14rem, 1fr)); gap: 1rem; margin-block: 1.5rem 2rem }
.profiles p { flex: 1; font-size: 0.925rem }
.line { min-width: 14rem; padding-block: 0.4rem }
.position q { display: block; max-width: 14rem; margin-top: 0.25rem; font-size: 0.85rem }

@media (min-width: 48rem) {
  .position { padding-block: 0.6rem }
}
