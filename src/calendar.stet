// The row of dye baths. Each month hangs as a tumpal, the pointed border motif of a batik sarong.
import markup
import time { YearMonth }
import ./batik { Batik }
import ./dates { month_of, short_month }
import ./drawing { number, wax_color }
import ./lettering

pub const height = 125.0

pub fn draw(batik: Batik, width: F64) -> Html {
  first = month_of(batik.first_day)
  months = first.through(month_of(batik.last_day))
  slot = min(width / F64(months.size), 170.0)
  left = (width - slot * F64(months.size)) / 2.0
  columns = (slot / 7.0).to_int_clamped(1, 40)

  var parts = List<Html>()
  for bath in batik.baths {
    month = month_of(bath.first)
    x = left + slot * F64(first.months_until(month))
    face = batik.faces[bath.dye]
    name =
      lettering.fit(if slot >= 80.0 { face.name } else { "" }, columns, size: 14, room: 0.96 * slot)
    parts.push("""
      <g class="bath" transform="translate({number(x, 2)} 0)"><title>{month}: {face.name}</title>
      <g transform="scale({number(slot / 100.0, 6)} 1)"><path d="M2 0H98Q70 22 50 66Q30 22 2 0" fill="{face.color}"/>
      <path d="M24 7H76Q59 22 50 44Q41 22 24 7" fill="none" stroke="{wax_color}" stroke-width="2.6" stroke-linecap="round" stroke-dasharray="0 6.5"/></g>
      <text x="{number(slot / 2.0)}" y="110" font-size="{number(name.size)}" font-style="italic" opacity=".78">{name.text}</text></g>

      """)
  }

  for place, month in months {
    text = month_caption(month, place, months.size) else continue
    parts.push("""
      <text x="{number(left + slot * (F64(place) + 0.5))}" y="90" font-size="18">{text}</text>
      """)
  }

  """
    <g text-anchor="middle">{parts}</g>
    """
}

// Names every month if there's room, and otherwise marks the start of some years.
fn month_caption(month: YearMonth, place: Size, month_count: Size) -> Text? {
  if month_count <= 26 {
    starts_year = month.month == 1 and place > 0
    return if starts_year { "{month.year}" } else { "{short_month(month.month)}" }
  }

  years_apart = month_count.ceil_div(12 * 20)
  if month.month == 1 and month.year % years_apart == 0 { "{month.year}" } else { none }
}
