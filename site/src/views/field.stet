// A field for a figure outside the grid. A figure that it refuses never replaces the one it had.
import browser
import ../rules/figures { FieldText }
import ../rules/limits { FreeRooms, GroupRooms, Percent, Price, Rooms }

// How a kind of figure is read and written, and the units that stand on each side of it.
pub data Kind<T> {
  read: fn(FieldText) -> T?,
  write: fn(T) -> Text,
  takes: Str,
  has_cents: Bool = false,
  prefix: Str = "",
  suffix: Str = "",
}

pub const amount = Kind<Price> {
  read: FieldText.amount,
  write: written<Price>,
  takes: limits.takes_price,
  has_cents: true,
  prefix: "$",
}

pub const offer = Kind<Price?> {
  read: FieldText.offer,
  write: written_if_any<Price>,
  takes: limits.takes_price,
  has_cents: true,
  prefix: "$",
  suffix: "a night",
}

pub const margin = Kind<Percent> {
  read: FieldText.margin,
  write: written<Percent>,
  takes: limits.takes_percent,
  suffix: "%",
}

pub const group_rooms = Kind<GroupRooms> {
  read: FieldText.group_rooms,
  write: written<GroupRooms>,
  takes: limits.takes_group_rooms,
}

pub const free_rooms = Kind<FreeRooms> {
  read: FieldText.free_rooms,
  write: written<FreeRooms>,
  takes: limits.takes_free_rooms,
}

// It's none while the nights differ.
pub const capacity = Kind<Rooms?> {
  read: read_capacity,
  write: written_if_any<Rooms>,
  takes: limits.takes_rooms,
}

fn read_capacity(typed: FieldText) -> (Rooms?)? { some(some(try typed.rooms())) }

fn written<T: Shown>(figure: T) -> Text { "{figure}" }

fn written_if_any<T: Shown>(figure: T?) -> Text { "{figure else return ""}" }

// `locale.decimal_mark` goes by the page's language, and people type in their browser's.
fn has_decimal_comma() -> Bool {
  (NumberFormat(navigator.language) catch _ { return false }).format(1.5).has(',')
}

// The labels of the fields whose last figure was refused. It isn't a var of the view, since another
// tab's change starts the views over.
var refused = Set<Text>()

// The field shows `text` for as long as the page has `figure`. `before` is the figure from before
// this typing, and `meant` is none if the text is refused.
data Typing<T> { text: Text, meant: T?, figure: T, before: T }

// Sends its figure at each key, or if it `waits`, at Enter or when it's left.
pub view Field<T: Equal + Copy + Owned>(
  label: Str,
  kind: Kind<T>,
  figure: T,
  on.enter: T,
  caption: Str? = none,
  hint: Str? = none,
  waits: Bool = false,
  ...input,
) {
  var last: Typing<T>? = none
  live typing = if @last is some(it) and it.figure == figure { @last } else { none }
  live is_mistyped = @typing is some(it) and it.meant is none

  fn take_text(text: Str) {
    before = if @typing is some(it) { it.before } else { figure }
    typed = FieldText { text, has_decimal_comma: has_decimal_comma() }
    is_still_empty = typed.is_empty() and kind.write(before).is_empty()
    meant = if is_still_empty { some(before) } else { kind.read(typed) }
    _ = if meant is none { @refused.add(label) } else { @refused.swap_remove(label) }

    standing = if waits { before } else { meant else before }
    @last = Typing { text, meant, figure: standing, before }
    if not waits { on.enter(standing) }
  }

  fn finish() {
    done = @typing else return
    meant = done.meant else return
    @last = Typing { ..done, figure: meant, before: meant }
    if waits { on.enter(meant) }
  }

  // A sign goes too, since the field has its own.
  fn leave() {
    text = @typing?.text else ""
    if @is_mistyped or text.has('$') or text.has('%') { @last = none }
  }

  sentence_id: HtmlName = "takes-{label.replace(" ", "-")}"

  <label>
    {caption else label}
    <span class="input">
      if kind.prefix != "" { <span>{kind.prefix}</span> }
      <input
        ...
        aria-label={label}
        aria-describedby={sentence_id}
        inputmode={if kind.has_cents { "decimal" } else { "numeric" }}
        // Nothing matches this pattern, so the browser holds the field invalid.
        pattern={if @is_mistyped { "(?!)" } else { none }}
        required={@is_mistyped}
        value={@typing?.text else kind.write(figure)}
        on.input={take_text(value)}
        on.change={finish()}
        on.blur={leave()}
      />
      if kind.suffix != "" { <span>{kind.suffix}</span> }
    </span>
    if hint is some(text) { <small>{text}</small> }
    if @refused.has(label) {
      <small id={sentence_id} class="field-error" role="alert">{kind.takes}</small>
    }
  </label>
}
