// Cuts the eyes and the mouth. A face sleeps until it cracks, and stares while a crack lies open.
import colors { Color }
import markup
import ./batik { Mood }
import ./drawing { at, number, pair }
import ./mask { Eye, Mask }

// The iris has the colour of the dye that the face is staring at.
pub fn draw(mask: Mask, mood: Mood, iris: Color) -> Html {
  """
    <g class="{mood.name}" fill="none" stroke="#25302a" stroke-linecap="round" stroke-linejoin="round">{mask.eyes.map(eye => draw_eye(eye, mood, iris))}
    <g transform="translate({pair(mask.mouth)}) scale({number(mask.mouth_width / 34.0, 2)} 1)">{mouth(mood)}</g></g>

    """
}

// An eye is drawn 28 units either side of its centre, and then scaled.
fn draw_eye(eye: Eye, mood: Mood, iris: Color) -> Html {
  lids: Html = match mood {
    :asleep => """
      <path d="M-27 1Q0 21 27 1Q0 16-27 1" fill="#25302a" stroke-width="1.2" opacity=".85"/>
      """
    :mended => """
      <path d="M-27 2Q0-1 27 2Q0 23-27 2" fill="#cfd0a4" stroke-width="1.2"/>
      <path d="M-10.5 1A10.5 10.5 0 0 0 10.5 1" fill="{iris}" stroke-width="1"/>
      <path d="M-5 1A5 5 0 0 0 5 1" fill="#0b0e0c" stroke="none"/>
      <path d="M-28 2Q0-2 28 2" stroke-width="3.6"/>
      """
    :staring => """
      <path d="M-29 2C-19-24 19-24 29 2C18 22-18 22-29 2" fill="#141a17" stroke-width="2.5"/>
      <path d="M-25 3C-15-17 16-17 26 3C16 19-15 19-25 3" fill="url(#eyeball)" stroke="none"/>
      <circle cy="1" r="10.5" fill="{iris}" stroke-width="1.6"/>
      <circle cy="1" r="4.2" fill="#0b0e0c" stroke="none"/>
      <circle cx="-4" cy="-3" r="1.9" fill="#f4f8d0" stroke="none"/>
      """
  }

  """
    <g transform="translate({pair(eye.center)}) rotate({number(eye.tilt)}) scale({number(eye.half_width / 28.0, 2)})">{lids}</g>
    """
}

fn mouth(mood: Mood) -> Html {
  match mood {
    :asleep => `<path d="M-32-4Q-14 3 0 1Q14 3 32-4" stroke-width="2.2" opacity=".7"/>`
    :mended => `<path d="M-31 3Q-12-2 0 0Q12-2 31 2" stroke-width="2.8" opacity=".85"/>`
    :staring => `<path d="M-29 7Q-12-7 0-4Q12-7 29 7Q0 5-29 7" fill="#141a17" stroke-width="2"/>`
  }
}

test "only a face that's awake shows its iris" {
  var rng = mask.generator("Ann", 1)
  shape = Mask(edit rng)
  irises = Mood.all.map(mood => draw(shape, mood, colors.rgb(1, 2, 3)).xml().count("#010203"))
  expect irises == [0, 2, 2]
}
