// A heading in the same brushed letters as the picture.
import ./paint/letters { inscribe, letter_height }

pub view Lettering(text: Str) {
  live inscription = inscribe(text)

  <span class="sr-only">{text}</span>
  <svg
    class="lettering"
    viewBox="-4 -4 {@inscription.width + 8.0} {letter_height + 8.0}"
    aria-hidden="true"
  >
    for i, letter in @inscription.letters key i {
      <path d={letter.outline} transform="translate({letter.at.x} {letter.at.y})"/>
    }
  </svg>
}
