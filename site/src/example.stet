// The made-up story that a first visit opens with.
import ./notebook { Notebook }
import ./story { Span, Story, Subject }
import ./workplace { Column, Row, Wording, Workplace }

const paragraphs: List<(Text, Subject?)> = [
  (
    "Workers at Harborline Foods were told to rewrite temperature logs in the weeks before a nationwide recall, according to two people who saw the records.",
    none,
  ),
  (
    "“We were handed blank sheets and a list of the right numbers,” said a manager, who asked not to be named for fear of being fired.",
    :source(0),
  ),
  (
    "She kept copies of the original logs, which show that shipments sat for up to nine hours above the legal temperature.",
    none,
  ),
  (
    "A driver said he twice refused loads that felt warm to the touch. Both went out the next morning on other trucks.",
    :source(1),
  ),
  ("A company spokesman said he was “not aware of any altered records.”", :someone_else),
  (
    "The manager, who joined last spring, raised the matter twice in writing and got no reply.",
    :source(0),
  ),
  ("The driver, who was hired years ago, is now looking for other work.", none),
]

// Role, department, when they joined, and then how many women, men and others.
const staff: List<(Text, Text, Text, u8, u8, u8)> = [
  ("manager", "cold storage", "last spring", 1, 0, 0),
  ("manager", "cold storage", "years ago", 1, 2, 0),
  ("manager", "dry goods", "last spring", 0, 2, 0),
  ("manager", "dry goods", "last fall", 2, 1, 0),
  ("manager", "dry goods", "years ago", 2, 3, 0),
  ("shift lead", "cold storage", "last spring", 3, 2, 0),
  ("shift lead", "dry goods", "last fall", 4, 3, 0),
  ("shift lead", "dry goods", "years ago", 2, 5, 0),
  ("packer", "cold storage", "last spring", 9, 8, 1),
  ("packer", "cold storage", "years ago", 12, 15, 0),
  ("packer", "dry goods", "", 21, 24, 2),
  ("driver", "cold storage", "years ago", 2, 13, 0),
  ("driver", "dry goods", "last fall", 3, 16, 0),
]

pub fn open() -> Notebook {
  var example = Notebook { ..notebook.blank(), story: linked_story(), workplace: warehouse() }
  example.limits[1] = 10
  example
}

pub fn is_its_story(text: Str) -> Bool { text.contains("Harborline Foods") }

fn linked_story() -> Story {
  var linked = Story(paragraphs.map(((text, _)) => text).join("\n\n")), start = 0
  for (text, subject) in paragraphs {
    if subject is some(about) { linked.link(Span { start, end: start + text.size }, about) }
    start += text.size + 2
  }

  linked
}

pub fn warehouse() -> Workplace {
  var place = Workplace {}
  role = place.add_column(Column {
    name: "Role",
    catch_all: "employee",
    wordings: [
      Wording { phrase: "supervisor", kinds: ["manager", "shift lead"] },
      Wording { phrase: "hourly worker", kinds: ["packer", "driver"] },
      Wording { phrase: "trucker", kinds: ["driver"] },
    ],
  })

  department = place.add_column(Column { name: "Department", catch_all: "operations" })
  joined = place.add_column(Column {
    name: "Joined",
    catch_all: "some time ago",
    wordings: [Wording { phrase: "last year", kinds: ["last spring", "last fall"] }],
  })

  for (job, team, date, women, men, others) in staff {
    id = place.add_row(Row { women, men, others })
    place.set_kind(id, role, job)
    place.set_kind(id, department, team)
    place.set_kind(id, joined, date)
  }

  place
}
