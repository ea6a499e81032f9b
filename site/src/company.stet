// A worker wears the color and the logo of their office. Either is enough to tell them apart.
import icons

pub table Company | label: Str | color: Literal | logo: icons.Drawing {
  power           | "Volt"     | "#ffd93d"      | icons.zap
  shipping        | "Ahoy"     | "#5cc2ff"      | icons.anchor
  dating          | "Smitten"  | "#ff82b8"      | icons.heart
  gardens         | "Sprout"   | "#8fe35a"      | icons.leaf
  rockets         | "Liftoff"  | "#ff9a44"      | icons.rocket
  records         | "Encore"   | "#c49bff"      | icons.music
  jewels          | "Carat"    | "#4fe8cf"      | icons.gem
  coffee          | "Brew"     | "#d9ae85"      | icons.coffee
  mattresses      | "Snooze"   | "#e9edff"      | icons.moon
}
