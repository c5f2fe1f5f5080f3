// The cloth behind the faces, and the sickly light that falls on it.
//
// Real batik is crackled all over. This cloth isn't, since every crack has to stand for a gap.
import markup
import ./batik { Batik }
import ./dates { month_of }
import ./drawing { number }

const patterns: Html = embed "cloth.svg"

// Dark cotton with a kawung print, where each bath has left a tide mark. The first month is at
// the top.
pub fn ground(batik: Batik, width: F64, height: F64) -> Html {
  start = month_of(batik.first_day).first_day().day_number()
  end = month_of(batik.last_day).last_day().day_number()
  per_day = height / F64(end + 1 - start)
  var tides = List<Html>()
  for bath in batik.baths {
    top = F64(bath.first - start) * per_day
    depth = F64(bath.last + 1 - bath.first) * per_day
    tides.push("""
      <rect y="{number(top, 2)}" width="{width}" height="{number(depth, 2)}" fill="{batik.color_of(bath.dye)}"/>
      """)
  }

  """
    <defs>{patterns}</defs>
    <rect width="{width}" height="{height}" fill="#0b1118"/>
    <g filter="url(#tide)" opacity=".23">{tides}</g>
    <rect width="{width}" height="{height}" fill="url(#kawung)" opacity=".085"/>
    <rect width="{width}" height="{height}" fill="url(#weave)"/>
    <rect width="{width}" height="{height}" fill="url(#gloom)"/>
    {hem(width, height)}
    """
}

// A border of wax lines and dots, as drawn by an unsteady hand.
fn hem(width: F64, height: F64) -> Html {
  """
    <g fill="none" stroke="#d9d6a8" stroke-linecap="round" opacity=".62" filter="url(#hand)">
    <rect x="30" y="30" width="{width - 60.0}" height="{height - 60.0}" rx="14" stroke-width="3.5"/>
    <rect x="45" y="45" width="{width - 90.0}" height="{height - 90.0}" rx="8" stroke-width="7" stroke-dasharray="0 17"/>
    <rect x="59" y="59" width="{width - 118.0}" height="{height - 118.0}" rx="4" stroke-width="1.5"/>
    </g>
    """
}

// A greenish lamp above the top left corner. It goes over everything else.
pub fn light(width: F64, height: F64) -> Html {
  """
    <rect width="{width}" height="{height}" fill="url(#lamp)" pointer-events="none"/>
    """
}
