// The parts of the screen that report on the frames and the deck.
import extra/term_ui as ui
import extra/tui { Style }
import ./app { App }
import ./history { Status }
import ./layout
import ./style { in_points }
import ./template { Frame }
import ./typeset { full }

pub const alarm = Style { color: :red, bold: true }
pub const faint = Style { dim: true }
pub const notice = Style { color: :yellow }
const all_clear = Style { color: :green, bold: true }

// This rounds up, so that text that's cut off never shows as 100%.
fn percent(fill: Int) -> Text {
  hundredths = (100 * fill).ceil_div(full)
  if hundredths > 999 { ">999%" } else { "{hundredths}%" }
}

pub fn summary(app: App, statuses: [Status]) {
  cards = app.deck.cards
  copies = cards.sum(card => Int(card.quantity else 0))
  failing = app.survey.listed.size
  ui.row(gap: 2, () => {
    ui.label("cardfit", style: Style { bold: true })
    ui.label("{cards.size.with_noun("card", "cards")}, {copies.with_noun("copy", "copies")}")
    if failing == 0 {
      ui.label("✓ all fit", style: all_clear)
    } else {
      ui.label("✗ {failing.with_noun("doesn't fit", "don't fit")}", style: alarm)
    }

    changes(app, statuses)
  })
}

fn changes(app: App, statuses: [Status]) {
  if app.ledger.is_empty() { return ui.label("not printed yet", style: faint) }
  changed = statuses.count(status => status is :changed)
  short = statuses.count(status => status is :short)
  ui.label("* {changed} changed", style: if changed > 0 { notice } else { faint })
  if short > 0 { ui.label("+ {short} with more copies", style: notice) }
}

// Shows all of the warnings if they fit in so many columns and rows, or else the first.
pub fn warnings(app: App, columns: Size, rows: Int) {
  require rows >= 2

  // Every card may have a warning, and one more than there are rows is already too many.
  messages = app.survey.warnings.first_items(rows + 1).map(warning => warning.describe())
  if messages.sum(text => tui.wrap([tui.Run { text }], columns).size) <= rows {
    for message in messages { ui.text(message, style: notice) }
  } else {
    others = app.survey.warnings.size - 1
    ui.column(height: :at_most(rows - 1), () => ui.text(messages[0], style: notice))
    count = if others > 0 {
      "and {others.with_noun("more warning", "more warnings")}. "
    } else {
      ""
    }

    ui.label("  {count}Press p to see it all.", style: notice)
  }
}

pub fn copy_notice(name: Str) -> Text {
  "Saved over another template.json, and kept a copy of it as {name}"
}

table status_sign(status: Status) -> Str {
  :unchanged => " "
  :short     => "+"
  :changed   => "*"
}

// Lists each frame with the number of cards that it cuts and has shrunk on, and how full it gets.
pub fn frames(edit app: App) {
  count = app.design.frames.size
  ui.panel("Frames, at their fullest", height: :fixed(count.clamp(1, 6) + 2), () => {
    if count == 0 { return ui.label("Press t to add a text box.") }
    app.select(ui.list("frames", count, app.selected, takes_focus: false, at => frame_row(app, at)))
  })
}

fn frame_row(app: App, at: Size) {
  frame = app.design.frames[at]
  fits = app.survey.verdicts.map(verdict => verdict.fits[at])
  cut_count = fits.count(fit => fit.is_cut)
  shrunk_count = fits.count(fit => fit.shrinkage > 0)
  ui.row(gap: 1, () => {
    ui.label(
      if frame.condition is :always { frame.column } else { "{frame.column}?" },
      width: :fill,
    )
    if cut_count > 0 { ui.label("✗ cuts {cut_count}", style: alarm) }
    if shrunk_count > 0 { ui.label("↓ {shrunk_count}", style: notice) }
    ui.label(percent(fits.max_by(fit => fit.fill)?.fill else 0), align: :right, width: :fixed(6))
  })
}

pub fn cards(edit app: App, statuses: [Status]) {
  order = app.card_order()
  ui.panel("Cards, worst first", height: :fill, () => {
    place = order.find(app.shown) else return ui.text("Add some rows to cards.csv.")
    chosen = ui.list("cards", order.size, place, takes_focus: false, at => {
      card_row(app, order[at], statuses[order[at]])
    })

    app.show(order[chosen])
  })
}

fn card_row(app: App, at: Size, status: Status) {
  card = app.deck.cards[at]
  verdict = app.survey.verdicts[at]
  (sign, style) = if verdict.problems.is_empty() { (" ", Style {}) } else { ("✗", alarm) }
  ui.row(gap: 1, () => {
    ui.label("{sign} {card.label()}", style: style, width: :fill)
    if verdict.shrinkage() > 0 { ui.label("↓", style: notice) }
    ui.label(status_sign(status), style: notice)
    ui.label(if card.quantity is some(quantity) { "×{quantity}" } else { "×?" })
    ui.label(percent(verdict.fullest), style: style, align: :right, width: :fixed(5))
  })
}

// Says what's wrong with the card that's shown.
pub fn problems(app: App) {
  verdict = app.survey.verdicts.get(app.shown) else return
  if verdict.problems.is_empty() { return }
  ui.panel("This card", height: :at_most(6), border_style: Style { color: :red }, () => {
    ui.text(layout.describe(verdict.problems))
  })
}

// Describes the selected frame in one line, which may wrap once if it has three sizes to give.
pub fn selection(app: App) {
  frame = app.selected_frame() else return ui.label("")
  area = frame.area
  kind = if frame.kind is :text { "text" } else { "symbols" }
  place = "{area.width}×{area.height} mm at {area.x},{area.y}"
  line = "{frame.column}: {kind}, {place}, {sizes(app, frame)}, {frame.condition.describe()}"
  style = Style { color: :cyan }
  if not frame.style.can_shrink() { return ui.label(line, style: style) }
  ui.column(height: :at_most(2), () => ui.text(line, style: style))
}

fn sizes(app: App, frame: Frame) -> Text {
  full_size = "{frame.style.points} pt"
  smallest = frame.style.smallest else return full_size
  card = app.shown_card() else return "{full_size} (smallest {smallest})"
  part = layout.lay_out(app.design, card).face[app.selected]
  here = if part.is_shown { "here {in_points(part.setting.size)}" } else { "hidden here" }
  "{full_size} (smallest {smallest}, {here})"
}
