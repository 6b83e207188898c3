// The row of large numbers at the top of a screen.
import locale
import ./sheet { Tone }

pub data Figure { label: Text, count: Int, detail: Text, tone: Tone = :plain }

pub view Figures(figures: [Figure]) {
  <dl class="figures">
    for at, figure in figures key at {
      tone = if figure.count == 0 { Tone.plain } else { figure.tone }
      <div>
        <dt>{figure.label}</dt>
        <dd class="count tone-{tone.name}">{locale.number(figure.count)}</dd>
        <dd>{figure.detail}</dd>
      </div>
    }
  </dl>
}
