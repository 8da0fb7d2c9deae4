// The week, drawn without the group and with it.
import widgets/list_keys
import ../rules/displacement { Outlook }
import ../rules/enquiries { Sunday }
import ../rules/pictures { Column, Picture, Ribbon }
import ../rules/quotes { Answer }
import ../rules/week { first_night }
import ./words { day_and_date, short_date, short_day, span }

// A night is this wide in the drawing, and a room is 1 high. Ribbons bend within the margins.
const night_width = 100
const margin = 13

pub view Charts(sunday: Sunday, outlook: Outlook, answer: Answer) {
  // A tooltip won't do for the keyboard, since it hides when a ribbon is scrolled into view.
  var reading: Text? = none

  <section class="panel" aria-labelledby="charts-title">
    <header>
      <h2 id="charts-title">"The week, night by night"</h2>
      <p>
        "Each ribbon follows a stay through its nights, and is as thick as it has rooms. Lose one night of it, and you lose them all."
      </p>
    </header>
    <p id="reading" class.active={@reading is not none}>
      {@reading else "Point at a ribbon, or use Tab, ← and →."}
    </p>
    <div class="pair" on.focusout={@reading = none}>
      match answer {
        :quoted(quote) => {
          <Chart
            id="without"
            title="Without the group"
            sunday={sunday}
            picture={pictures.without_group(quote.displaced)}
            on.reach={@reading = value}
          />
          <Chart
            id="with"
            title="With the group"
            sunday={sunday}
            picture={pictures.with_group(quote.displaced)}
            on.reach={@reading = value}
          />
        }
        :refused(_) => {
          <Chart
            id="without"
            title="Without the group"
            sunday={sunday}
            picture={pictures.plain(outlook)}
            on.reach={@reading = value}
          />
          <p class="empty">"The group doesn't fit. Try fewer rooms, or other dates."</p>
        }
      }
    </div>
    <ul class="key">
      <li><i class="booked"></i>"Already booked"</li>
      <li><i class="kept"></i>"Guests either way"</li>
      <li><i class="lost"></i>"Displaced"</li>
      <li><i class="group"></i>"The group"</li>
      <li><i class="capacity"></i>"Empty"</li>
      <li><i class="emptied"></i>"Left empty by the displaced"</li>
      <li><i class="gained"></i>"Guests who now fit"</li>
    </ul>
  </section>
}

view Chart(id: HtmlName, title: Str, sunday: Sunday, picture: Picture, on.reach: Text) {
  // Tab stops at just one ribbon, and the arrows go on from there.
  var reached: Size = 0
  live current: Size = if @reached < picture.ribbons.size { @reached } else { 0 }

  fn move_among_ribbons(event: KeyEvent) {
    move = list_keys.move_for(event.key, :row) else return
    @reached =
      list_keys.item_after(move, @current, picture.ribbons.size, :stop, _ => true) else return
    Window.focus_match("#{id} .ribbon", @reached)
    event.prevent_default()
  }

  height = max(1, picture.columns.map(it => Int(it.capacity)).max() else 0)
  width = picture.columns.size * night_width

  <figure id={id} class.long={picture.columns.size > 9} style.--nights={picture.columns.size}>
    <figcaption>{title}</figcaption>
    <ol class="counts" aria-label="Rooms occupied">
      for column in picture.columns key column.night {
        <li
          class.full={column.occupied == column.capacity}
          data-tip={describe_night(sunday, column)}
        >
          <small>
            if column.occupied == column.capacity { "Full" }
          </small>
          <b>"{column.occupied}"</b>
        </li>
      }
    </ol>
    <svg
      viewBox="{picture.from * night_width} {-height} {width} {height}"
      preserveAspectRatio="none"
      role="group"
      aria-label={picture.columns.map(it => describe_night(sunday, it)).join(". ")}
    >
      for column in picture.columns key column.night {
        <Box class="capacity" night={column.night} base={0} rooms={column.capacity}/>
        if column.emptied > 0 {
          <Box
            class="emptied"
            night={column.night}
            base={column.occupied}
            rooms={column.emptied}
            data-tip="{column.emptied.with_noun("room", "rooms")} left empty"
          />
        }
      }
      for i, ribbon in picture.ribbons key (ribbon.role, ribbon.arrival, ribbon.nights) {
        <path
          class="ribbon {ribbon.role.name} nights-{ribbon.nights}"
          d={outline(ribbon, picture)}
          role="img"
          aria-label={describe(ribbon)}
          data-tip={describe(ribbon)}
          tabindex={if i == @current { 0 } else { -1 }}
          on.focus={
            @reached = i
            on.reach(describe(ribbon))
          }
          on.keydown={move_among_ribbons(event)}
        />
      }
    </svg>
    <ol class="days" aria-hidden="true">
      for column in picture.columns key column.night {
        <li class.outside={not (first_night <= column.night < first_night + 7)}>
          <b>{short_day(column.night)}</b>
          <small>{short_date(sunday, column.night)}</small>
        </li>
      }
    </ol>
  </figure>
}

view Box(night: Int, base: Int, rooms: Int, ...rect) {
  <rect x={left(night)} y={-(base + rooms)} width={night_width - 2 * margin} height={rooms} .../>
}

fn left(night: Int) -> Int { night * night_width + margin }

fn right(night: Int) -> Int { (night + 1) * night_width - margin }

// The path goes along the ribbon's lower edge, and comes back along its upper one.
fn outline(ribbon: Ribbon, picture: Picture) -> Text {
  from = max(ribbon.arrival, picture.from)
  to = min(ribbon.arrival + ribbon.nights, picture.to)

  var path = "M{left(from)} {lower_edge(ribbon, from)} H{right(from)}"
  for night in from + 1..to {
    path.add(bend(night, lower_edge(ribbon, night - 1), left(night), lower_edge(ribbon, night)))
    path.add(" H{right(night)}")
  }

  path.add(" V{upper_edge(ribbon, to - 1)}")
  for night in reverse from + 1..to {
    path.add(" H{left(night)}")
    path.add(
      bend(night, upper_edge(ribbon, night), right(night - 1), upper_edge(ribbon, night - 1))
    )
  }

  path + " H{left(from)} Z"
}

// An SVG's y goes downward, so heights are negative.
fn lower_edge(ribbon: Ribbon, night: Int) -> Int { -ribbon.bases[night - ribbon.arrival] }

fn upper_edge(ribbon: Ribbon, night: Int) -> Int { lower_edge(ribbon, night) - ribbon.rooms }

// A curve across the gap before this night.
fn bend(night: Int, from_y: Int, to_x: Int, to_y: Int) -> Text {
  middle = night * night_width
  " C{middle} {from_y} {middle} {to_y} {to_x} {to_y}"
}

fn describe(ribbon: Ribbon) -> Text {
  who = match ribbon.role {
    :booked => "Already booked"
    :kept => "Either way"
    :lost => "Displaced"
    :gained => "Now fit"
    :group => "The group"
  }

  nights = "{ribbon.nights.with_noun("night", "nights")}, {span(ribbon.arrival, ribbon.nights)}"
  "{who}: {ribbon.rooms.with_noun("room", "rooms")} for {nights}"
}

fn describe_night(sunday: Sunday, column: Column) -> Text {
  "{day_and_date(sunday, column.night)}: {column.occupied} of {column.capacity} rooms occupied"
}
