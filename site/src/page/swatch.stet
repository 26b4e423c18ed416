// A source's tint, for the page's own markup.
import ../water/sources { Source }

pub view Swatch(source: Source) {
  (red, green, blue) = (source.tint >> 16, (source.tint >> 8) & 255, source.tint & 255)

  <span class="swatch" style.background-color="rgb({red} {green} {blue})"></span>
}
