.statements .reply { display: grid; flex: none; gap: 0.5rem; font-size: 0.9rem }
