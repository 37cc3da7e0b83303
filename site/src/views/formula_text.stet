// A formula, or a week's figures, in words.
import ../rules/figures { Channel, Figures }
import ../rules/formula { Formula }

pub fn term_text(formula: Formula, channel: Channel) -> Text {
  cap = formula.caps.get(channel)
  limit = if cap == :uncapped { "" } else { " up to {cap.limit}" }
  "{formula.weights.get(channel)} × {channel.noun}{limit}"
}

pub fn linger_text(formula: Formula) -> Text { "{formula.linger.symbol} of last week" }

pub view FormulaText(formula: Formula) {
  <span class="formula">
    for channel in Channel.all {
      <b class="channel-{channel.name}">{term_text(formula, channel)}</b>
      " + "
    }
    <b>{linger_text(formula)}</b>
  </span>
}

pub fn figures_text(figures: Figures) -> Text {
  parts = Channel.all
    .filter(channel => figures.get(channel) > 0)
    .map(channel => figures.get(channel).with_noun(channel.singular, channel.noun))
  if parts.is_empty() { "nothing" } else { parts.join(", ") }
}
