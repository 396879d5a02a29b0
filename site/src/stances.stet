// How a stance is shown and chosen.
import icons { Icon }
import /src/matching/score { Stance }
import /src/statements { Wording }

pub table label(stance: Stance) -> Str {
  :agree    => "Agree"
  :disagree => "Disagree"
}

pub view StanceIcon(stance: Stance) {
  <Icon name={if stance is :agree { icons.thumbs_up } else { icons.thumbs_down }}/>
}

// `neither` labels the button that takes no side. While the picker `is_blank`, not even that is
// pressed.
pub view StancePicker(
  about: Str,
  stance: Stance?,
  neither: Str,
  is_blank: Bool = false,
  on.pick: Stance?,
) {
  <div class="segmented picker" role="group" aria-label={about}>
    for side in Stance.all {
      <button
        aria-label="{label(side)}: {about}"
        aria-pressed={stance == side}
        class.chosen={stance == side}
        on.click={on.pick(side)}
      >
        <StanceIcon stance={side}/>{label(side)}
      </button>
    }
    <button
      aria-label="{neither}: {about}"
      aria-pressed={stance is none and not is_blank}
      on.click={on.pick(none)}
    >
      {neither}
    </button>
  </div>
}

// A statement in a list, under its topic.
pub view StatementLine(wording: Wording) {
  <p class="topic">{wording.topic}</p>
  <p class="statement-text">{wording.text}</p>
}
