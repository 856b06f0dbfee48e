// Sloppy ways to write a start tag, which need no repair.
import random
import ./helpers { mended, outcome }
import ./samples { pick }
import ./tables { every_feature_tags, forum_tags }

test "whitespace may follow a self-closing slash" {
  expect outcome("a<br / >b", forum_tags()) == ["a<br >b"]
}

test "a comma may follow a closing quote" {
  gap = each(" ", "")
  expect outcome("<font face=\"A B\",{gap}size=2>x</font>", forum_tags())
    == ["<font(face=A B)(size=2) x>"]
}

test "a word alone may follow a closing quote" {
  expect outcome(`<span value="1"selected>x</span>`, forum_tags())
    == ["<span(value=1)(selected=) x>"]
}

test "an unquoted value may hold pairs of square brackets" {
  expect outcome("[url=/?a[]=1&q[id]=2]x[/url]", forum_tags()) == ["<url(=/?a[]=1&q[id]=2) x>"]
}

test "a tag from the table is never part of an unquoted value" {
  expect outcome("[color=red[{each("b", "B")}]x[/b]]", forum_tags()) == ["[color=red<b x>]"]
}

test "a slash that touches an unquoted value is part of it" {
  expect mended("<span x=1/ >a") == "<span(x=1/) a>"
}

test "other unreadable tags are text" {
  angle = each("<br / / >", "<br / x>", `<a x="1 2", "3">`, `<a x="1 2"y"z">`, `<a x[1]="a">`)
  expect outcome(angle, forum_tags()) == [angle]

  square =
    each("[br / ]", "[url=a[x-y]]", "[url=a[é]]", "[url=a[x[y]]]", "[url=a[x y]]", "[url x[1]=a]")
  expect outcome(square, forum_tags()) == [square]
}

test "an end tag with attributes is text" {
  expect outcome("<font size=2>a</font size=2>b", every_feature_tags())
    == ["<font(size=2) a</font size=2>b>", "font closed at 29"]
}

test "attributes between angle brackets mean the same however they're joined" (seed: u32) {
  var rng = random.new(seed), written = "", meant = "", gap = " "
  for number in 0..rng.below(5) {
    written.add("{gap}x{number}")
    var value = ""
    gap = pick(edit rng, [" ", "\n"])
    match rng.below(4) {
      0 => {}
      1 => {
        value = pick(edit rng, ["2", "a,b,", "/é/"])
        written.add("={value}")
      }
      else => {
        quote = pick(edit rng, ["\"", "'"])
        value = pick(edit rng, ["", "1", "A B", "é, ", "a=b", "a<b", "/"])
        written.add("{pick(edit rng, ["=", " = "])}{quote}{value}{quote}")
        gap = pick(edit rng, ["", " ", ",", ", ", ",\n\t"])
      }
    }

    meant.add("(x{number}={value})")
  }

  expect outcome("<span{written}{gap}>a</span>", forum_tags()) == ["<span{meant} a>"]
  expect outcome("<span{written}{gap}/{each("", " ", "\r\n")}>a", forum_tags())
    == ["<span{meant} >a"]
}

test "an unquoted value between square brackets keeps all of its pairs" (seed: u32) {
  var rng = random.new(seed), written = "", meant = ""
  for name in ["", " x", " y"][..rng.between(1, 3)] {
    scraps = List.filled_by(rng.between(1, 5), _ => pick(edit rng, [
      "[]", "[0]", "[Id_9]", "[bb]", "/?a", "é", "[]=1", "a [1]",
    ]))
    written.add("{name}={scraps.join("")}")
    meant.add("({name.trim()}={scraps.join("")})")
  }

  expect outcome("[url{written}]a[1][/url]", forum_tags()) == ["<url{meant} a[1]>"]
}
