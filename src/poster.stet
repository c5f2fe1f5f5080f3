// Lays out the poster, from the title at the top to the key at the foot.
import markup
import ./batik { Batik }
import ./calendar
import ./cloth
import ./dates
import ./drawing { number, wax_color }
import ./gallery
import ./key
import ./labels
import ./lettering

const width = 1600.0
const margin = 110.0
const inner_width = width - 2.0 * margin
const heading_height = 250.0

pub fn draw(batik: Batik, title: Str, seed: Int) -> Text {
  baths_top = heading_height + gallery.height(batik.faces.size, inner_width) + 25.0
  key_top = baths_top + 50.0 + calendar.height
  height = (key_top + 50.0 + key.height(batik, inner_width) + 95.0).ceil()
  face_labels = labels.choose(batik.faces.map(face => face.name))
  svg: Html = """
    <svg xmlns="http://www.w3.org/2000/svg" viewBox="0 0 {width} {height}" font-family="Georgia, 'Liberation Serif', 'Times New Roman', serif" fill="{wax_color}">
    <title>{title}</title>
    {cloth.ground(batik, width, height)}
    {heading(batik, title)}
    <g transform="translate({margin} {heading_height})">{gallery.draw(batik, face_labels, inner_width, seed)}</g>
    <g transform="translate({margin} {number(baths_top)})">
    {caption("The dye baths", bath_rule(batik))}
    <g transform="translate(0 46)">{calendar.draw(batik, inner_width)}</g>
    </g>
    <g transform="translate({margin} {number(key_top)})">
    {caption("The worst fractures", crack_rule(batik))}
    <g transform="translate(0 50)">{key.draw(batik, face_labels, inner_width)}</g>
    </g>
    {cloth.light(width, height)}
    </svg>

    """
  svg.xml()
}

fn heading(batik: Batik, title: Str) -> Html {
  shown = lettering.fit(title, columns: 90, size: 76, room: inner_width)
  coats = batik.faces.sum(face => face.coats).with_noun("coat", "coats")
  cracks = batik.faces.sum(face => face.cracks.size).with_noun("crack", "cracks")
  """
    <g text-anchor="middle">
    <text x="{width / 2.0}" y="168" font-size="{number(shown.size)}">{shown.text}</text>
    <text x="{width / 2.0}" y="216" font-size="23" font-style="italic" opacity=".8">{dates.range_in_words(batik.first_day, batik.last_day)} · {coats} of wax · {cracks}</text>
    </g>
    """
}

fn bath_rule(batik: Batik) -> Text {
  var winner = "its busiest name"
  if batik.may_omit_names { winner.add(" on this poster") }
  if batik.faces.any(face => face.is_undyed) { winner.add(" that isn’t undyed") }
  "Each month has the colour of {winner}, and stains every crack that lies open."
}

fn crack_rule(batik: Batik) -> Text {
  days = batik.patience.with_noun("day", "days")
  has_exceptions = batik.faces.any(face => batik.has_own_patience(face))
  unless = if has_exceptions { ", unless a name has its own below" } else { "" }
  "A crack is a silence of {days} or more{unless}. The longer the silence, the farther it runs."
}

// A ruled line under a section's name, with a note on the right.
fn caption(name: Str, note: Str) -> Html {
  """
    <text y="20" font-size="16" letter-spacing="3.5">{name.upper_ascii()}</text>
    <text x="{inner_width}" y="20" font-size="17" font-style="italic" text-anchor="end" opacity=".78">{note}</text>
    <path d="M0 34H{inner_width}" stroke="{wax_color}" stroke-width="2.4" stroke-linecap="round" stroke-dasharray="0 8" opacity=".6"/>
    """
}
