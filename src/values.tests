fn shown(paint: Paint?) -> Text {
  match paint {
    none => "ignored"
    some(:fixed(color)) => "{color}"
    some(:current) => "current"
    some(:inherited) => "inherited"
    some(:unknown) => "unknown"
  }
}

fn in_color(value: Str) -> Text { shown(text_color(value)) }
fn in_background(value: Str) -> Text { shown(backgrounds.color_of(value)) }
fn in_attribute(value: Str) -> Text { shown(attribute_color(value)) }

test in_color {
  "#FfF"                => "#ffffff"
  "#1238"               => "#11223388"
  "GhostWhite"          => "#f8f8ff"
  "RGB(255, 0, 300)"    => "#ff00ff"
  "rgb(100%,0%,0%)"     => "#ff0000"
  "rgba(0,0,0,50%)"     => "#00000080"
  "rgb(0 0 255 / .5)"   => "#0000ff80"
  "hsl(120,100%,25%)"   => "#008000"
  "hsl(120deg 100 25)"  => "#008000"
  "hsl(0 0%100%)"       => "#ffffff"
  "initial"             => "#000000"
  "unset"               => "inherited"
  "currentColor"        => "current"
  "WindowText"          => "#000000"
  "canvastext"          => "#000000"
  "Window"              => "#ffffff"
  "canvas"              => "#ffffff"
  "WindowFrame"         => "unknown"
  "-webkit-link"        => "unknown"
  "rgb(from red r g b)" => "unknown"
  "ffffff"              => "ignored"
  "undefined"           => "ignored"
  "hsl(0,0,0)"          => "ignored"
  "rgb(0,0%,0)"         => "ignored"
}

test in_background {
  "navy"                              => "#000080"
  "top left rgb(1, 2, 3) no-repeat"   => "#010203"
  "#123 50% 0 / cover"                => "#112233"
  "center/100% auto rgb(0 0 0 / 50%)" => "#00000080"
  "1dvh 2LH #123"                     => "#112233"
  "no-repeat, top #123"               => "#112233"
  "no-repeat"                         => "#00000000"
  "none"                              => "#00000000"
  "unset"                             => "#00000000"
  "inherit"                           => "inherited"
  "window top"                        => "#ffffff"
  "buttonface top"                    => "unknown"
  "#123 #456"                         => "ignored"
  "#123 top, left"                    => "ignored"
  ", #123"                            => "ignored"
  "top,"                              => "ignored"
  "#123 cover"                        => "ignored"
  "#123 / cover"                      => "ignored"
  "#123 norepeat"                     => "ignored"
  "333333"                            => "ignored"
}

test in_attribute {
  " White "                     => "#ffffff"
  "#fff"                        => "#ffffff"
  "#24452B"                     => "#24452b"
  "ffffff"                      => "#ffffff"
  "fff"                         => "#0f0f0f"
  "#ffff"                       => "#ffff00"
  "#ffffff00"                   => "#ffff00"
  "#"                           => "#000000"
  "chucknorris"                 => "#c00000"
  "001002003"                   => "#010203"
  "f11000000f22000000f33000000" => "#112233"
  "transparent"                 => "ignored"
  ""                            => "ignored"
}

fn measured(size: Length?) -> Text {
  match size {
    none => "ignored"
    some(:pixels(pixels)) => "{pixels}px"
    some(:times(factor)) => "{factor}em"
  }
}

fn in_font_size(value: Str) -> Text { measured(font_size(value)) }
fn in_font(value: Str) -> Text { measured(font(value)) }

test in_font_size {
  "0"       => "0px"
  ".75PT"   => "1px"
  "2rem"    => "32px"
  "50%"     => "0.5em"
  "inherit" => "1em"
  "small"   => "16px"
  "1"       => "ignored"
  "px"      => "ignored"
}

test in_font {
  "0/0 a"                           => "0px"
  "italic 700 12px / 1 'Gill Sans'" => "12px"
  "menu"                            => "16px"
  "inherit"                         => "1em"
  "12px"                            => "ignored"
  "bold Arial"                      => "ignored"
}

test "any value can be read" (value: Text) {
  expect (text_color(value) is none) == (background_color(value) is none)
  expect backgrounds.color_of(value) succeeds
  expect attribute_color(value) succeeds
  expect font(value) succeeds
}
