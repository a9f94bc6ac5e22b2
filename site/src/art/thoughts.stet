// The bubble that shows what the ox is thinking of.
import icons { Icon }
import ../rules/mind { Side, Urge, Wish }
import ../rules/point { Point }
import ./fruit { Fruit }
import ./svg { move_to }

// There's no icon of a peach.
table icon_of(urge: Urge, side: Side) -> icons.Drawing? {
  :shore  | _     => icons.flag
  :reeds  | _     => icons.wheat
  :eddy   | _     => icons.shell
  :veer   | :left => icons.arrow_down_left
  :veer   | _     => icons.arrow_down_right
  :steady | _     => icons.arrow_down
  :dash   | _     => icons.chevrons_down
  :chase  | _     => none
}

pub view Thought(at: Point, wish: Wish, is_unimpressed: Bool) {
  <g class="thought urge-{wish.urge.name}" transform={move_to(at)}>
    <circle cx="-46" cy="52" r="5"/>
    <circle cx="-33" cy="37" r="8"/>
    if is_unimpressed {
      <ellipse rx="56" ry="30"/>
      <text y="8">"Hmph."</text>
    } else {
      <circle r="34"/>
      if icon_of(wish.urge, wish.side) is some(icon) {
        <g transform="translate(-22 -22)">
          <Icon class="picture" name={icon} width="44" height="44"/>
        </g>
      } else {
        <g transform="translate(0 2) scale(0.8)"><Fruit/></g>
      }
    }
  </g>
}
