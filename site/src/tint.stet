// Elements that give what's in them a tune's color, as --tune. There's one for each tag that needs
// it, since a view can't choose its tag, and a style can't be passed as a value.
import ./shapes { hue, lightness }

pub view TintedGroup(beats: Int, children: view(), ...g) {
  <g class="tinted" style.--lightness={lightness(beats)} style.--hue={hue(beats)} ...>children()</g>
}

pub view TintedItem(beats: Int, children: view(), ...li) {
  <li class="tinted" style.--lightness={lightness(beats)} style.--hue={hue(beats)} ...>
    children()
  </li>
}

pub view TintedSection(beats: Int, children: view(), ...section) {
  <section class="tinted" style.--lightness={lightness(beats)} style.--hue={hue(beats)} ...>
    children()
  </section>
}
