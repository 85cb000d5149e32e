import test_tabs { css }
import ./helpers { about_a, book_of, example_about, linked, source_a }
import ./mentions
import ./notebook { Notebook }
import ./page_helpers { headline, open_book }
import ./suggestions
import ./workplace { Wording }

test "a businesswoman is a woman, and is reworded as a businessperson" with test_tabs {
  tab = open_book(example_about("The businesswoman"))
  expect headline(tab) == "1 of 159 fits Source A"
  expect tab.texts(css(".suggestions li")).last()
    == "businesswoman businessperson last spring last year 6 would fit Use this"
  tab.click("Use this: businessperson, last year")
  expect headline(tab) == "6 of 159 fit Source A"
  expect tab.value("Story").contains("The businessperson kept")
}

const titles: List<(Text, Gender, Text)> = [
  ("businesswoman", :woman, "businessperson"),
  ("businesswomen", :woman, "businesspeople"),
  ("businessman", :man, "businessperson"),
  ("businessmen", :man, "businesspeople"),
  ("chairwoman", :woman, "chair"),
  ("chairwomen", :woman, "chairs"),
  ("saleswoman", :woman, "salesperson"),
  ("saleswomen", :woman, "salespeople"),
  ("waitress", :woman, "server"),
  ("waitresses", :woman, "servers"),
  ("actress", :woman, "actor"),
  ("actresses", :woman, "actors"),
]

test "each title gives its gender, and has a rewording that doesn't" {
  (title, gender, neutral) = each(titles)
  text = "The {title} spoke."
  book = book_of(about_a(text), 1, [("clerk", 3, 4)])
  expect book.count(0) == if gender == :woman { 3 } else { 4 }
  expect suggestions.find(book.story, book.workplace, 0, 5).map(it => (it.story.text, it.count))
    == [("The {neutral} spoke.", 7)]
}

test "a title that's also a kind of staff gives both details" {
  (title, gender, _) = each(titles)
  text = "The {title} spoke."
  book = book_of(about_a(text), 1, [(title, 1, 2), ("clerk", 30, 40)])
  expect book.count(0) == if gender == :woman { 1 } else { 2 }
}

test "a wife or a daughter is too often someone else to give a gender" {
  text = "The {each("wife", "wives", "daughter", "daughters")} spoke."
  expect book_of(about_a(text), 1, [("clerk", 3, 4)]).count(0) == 7
}

// A story that's all Source A's, where 3 women and 4 men work, and a phrase that she has added.
fn with_phrase(text: Str, phrase: Str, gender: Gender) -> Notebook {
  var book = book_of(about_a(text), 1, [("clerk", 2, 3), ("host", 1, 1)])
  book.workplace.set_wording(:gender, Wording { phrase, kinds: [gender.name] })
  book
}

test "her own phrase gives a gender in either number, and is reworded as person or people" {
  (phrase, said, neutral) = each([
    ("bride", "bride", "person"),
    ("bride", "brides", "people"),
    ("brides", "brides", "people"),
    ("brides", "bride", "person"),
    ("wife", "wives", "people"),
    ("alderwoman", "alderwomen", "people"),
    ("heiress", "heiress", "person"),
    ("bri\u{ad}de", "br\u{200b}ide", "person"),
    ("expectant mother", "expectant mother", "person"),
    ("her ladyship", "her ladyship", "person"),
  ])
  book = with_phrase("The {said} spoke.", phrase, :woman)
  expect book.count(0) == 3
  expect suggestions.find(book.story, book.workplace, 0, 5).map(it => (it.story.text, it.count))
    == [("The {neutral} spoke.", 7)]
}

test "her own phrase isn't a pronoun, so it only counts where it's linked" {
  book = with_phrase("A groom spoke.", "groom", :man)
  expect book.count(0) == 4
  expect Notebook { ..book, story: linked("So.\nA groom spoke.", [("So.", source_a)]) }.count(0)
    == 7
}

test "her own phrase that's also a kind of staff gives both details" {
  expect with_phrase("A host spoke.", "host", :man).count(0) == 1
}

test "a built-in word keeps its meaning, whatever she adds" {
  (word, gender) = (each(GenderedWord.all), each(Gender.all))
  text = "The {word.name} next door."
  alone = mentions.find(text, with_phrase(text, "unused", gender).workplace)
  expect mentions.find(text, with_phrase(text, word.name, gender).workplace) == alone
  in_phrase = mentions.find(text, with_phrase(text, "{word.name} next door", gender).workplace)
  expect in_phrase.any(it => it.detail == alone[0].detail and it.is_pronoun() == word.is_pronoun)
}
