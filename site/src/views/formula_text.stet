// A formula in words.
import ../rules/figures { Channel }
import ../rules/formula { Formula }

pub fn term_text(formula: Formula, channel: Channel) -> Text {
  cap = formula.caps.get(channel)
  limit = if cap == :uncapped { "" } else { " up to {cap.limit}" }
  "{formula.weights.get(channel)} × {channel.noun}{limit}"
}

pub fn linger_text(formula: Formula) -> Text { "{formula.linger.symbol} of last week" }

pub view FormulaText(formula: Formula) {
  <span class="formula">
    for channel in Channel.all {
      <b class="channel-{channel.name}">{term_text(formula, channel)}</b>
      " + "
    }
    <b>{linger_text(formula)}</b>
  </span>
}
