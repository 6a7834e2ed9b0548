import test_tabs { BrowserTab, css }
import server/scenarios
import ./helpers { joined, signed_in }
import ./main { play }
import ./samples { lead_with_starter_map }
import ./skills

with scenarios

test "a lead loads the starter map, but only into an empty one" with test_tabs {
  play(() => {
    (lead, ann) = (signed_in("lead"), joined("ann"))
    expect not ann.open_tab("/skills").is_visible("Load the starter map")
    expect ann.send(Server.starter_map.load()) fails e and e.kind is :forbidden

    tab = lead.open_tab("/skills")
    tab.click("Load the starter map")
    tab.click(css(".box [aria-label='Rational expressions']"))
    expect tab.texts(css("#builds-on a")) == ["Factoring", "Fractions"]
    expect lead.send(Server.starter_map.load()) fails e and e.message.contains("already has skills")
    expect lead.send(Server.skills.list()).size == 30
  })
}

type Point = (F64, F64)

// The pairs of numbers in a path or a transform.
fn points_in(text: Str) -> List<Point> {
  var plain = Text(text)
  for mark in ["translate(", ")", "M", "C", "L"] { plain = plain.replace(mark, "") }
  numbers = plain.words().list().map(word => word.to_float() else panic("{word} is no number"))
  numbers.chunks(2).map(pair => (pair[0], pair[1]))
}

// Points all along a path of lines and curves, with both its ends.
fn along(path: Str) -> List<Point> {
  var found = List<Point>()
  for piece in path.replace("C", "|").replace("L", "|").split('|') {
    if found.last() is some(start) {
      guides = [start] + points_in(piece)
      for step in 1..=100 { found.push(on_curve(guides, F64(step) / 100.0)) }
    } else {
      found = points_in(piece)
    }
  }

  found
}

fn on_curve(guides: [Point], t: F64) -> Point {
  if guides is [only] { return only }
  between = List.filled_by(guides.size - 1, i => {
    ((x1, y1), (x2, y2)) = (guides[i], guides[i + 1])
    (x1 + (x2 - x1) * t, y1 + (y2 - y1) * t)
  })

  on_curve(between, t)
}

// A box includes its outline.
fn touches(point: Point, middle: Point) -> Bool {
  (point.0 - middle.0).abs() <= 71.0 and (point.1 - middle.1).abs() <= 24.0
}

// The skills whose boxes each link touches, in the order that it does.
fn boxes_touched(tab: BrowserTab, all_skills: [skills.Skill]) -> List<List<Text>> {
  boxes = all_skills.map(skill => {
    box: Text = ".box:has([aria-label='{skill.details.name}'])"
    expect tab.attribute(css("{box} > a > rect"), "width") == "140"
    expect tab.attribute(css("{box} > a > rect"), "height") == "46"
    (Text(skill.details.name), points_in(tab.attribute(css(box), "transform") else "")[0])
  })

  List.filled_by(tab.count(css("svg:has(.box) > path")), i => {
    points = along(tab.attribute(css("svg:has(.box) > path:nth-of-type({i + 1})"), "d") else "")
    var touched = List<Text>()
    for point in points {
      for (name, middle) in boxes {
        if touches(point, middle) and not touched.has(name) { touched.push(name) }
      }
    }

    expect boxes.any(((_, middle)) => touches(points[0], middle))
    expect boxes.any(((_, middle)) => touches(points[points.size - 1], middle))
    touched
  })
}

test "each link of the starter map goes from its skill to its prerequisite, and touches no other box"
    with test_tabs {
  set_time_limit(2m)
  play(() => {
    lead = lead_with_starter_map()
    all_skills = lead.send(Server.skills.list())
    var links = List<List<Text>>()
    for skill in all_skills {
      for lower in skill.builds_on {
        links.push([skill.details.name, all_skills[lower - 1].details.name])
      }
    }

    expect boxes_touched(lead.open_tab("/skills"), all_skills).sorted() == links.sorted()
  })
}
