// The rules for what people name, and for a booking's reason. A saved type can only limit its
// length and refuse plain spaces, since rows that were saved before a stricter rule wouldn't load.
// So the exports call these for the rest.
import calls
import json { Json }
import unicode
import ../share/direction { quoted }
import ../share/job_list { Job, Reason, Title }
import ./state { HouseName, UserName }

// ## There has to be something to see

pub fn check_title(title: Str) { check_visible(title, title_refusal, "title") }
pub fn check_reason(reason: Str) { check_visible(reason, reason_refusal, "reason") }
pub fn check_house_name(name: Str) { check_visible(name, house_name_refusal, "name") }
pub fn check_user_name(name: Str) { check_visible(name, user_name_refusal, "name") }

fn check_visible(typed: Str, refusal: Str, field: Str) {
  for letter in typed.chars {
    if look_of(letter) == :visible { return }
  }

  fail calls.invalid(refusal, field: field)
}

const title_refusal = refusal_of<Title>()
const reason_refusal = refusal_of<Reason>()
const house_name_refusal = refusal_of<HouseName>()
const user_name_refusal = refusal_of<UserName>()

// The message in a type's `where`. That can't be a constant, so the build gets it by having the
// type refuse a text that's far too long.
fn refusal_of<T: Json + Owned>() -> Text {
  _ = json.decode<T>(json.quote("x".repeat(10_000))) catch refusal { return "{refusal.reason}" }
  panic("every name has a limit on its length")
}

// ## No two jobs can read the same

// Refuses to list `job` beside another whose name reads the same. A job that's listed may keep the
// name that it has, since an earlier release may have saved its double.
pub fn check_not_taken(listed: [Job], job: Job) {
  if listed.any(saved => saved.id == job.id and saved.title == job.title) { return }
  if listed.any(other => other.id != job.id and read_the_same(other.title, job.title)) {
    fail calls.invalid("There's already a job called {quoted(job.title)}.", field: "title")
  }
}

// Whether two names differ only in case, in spacing or in invisible characters. A wide blank leaves
// a gap in some fonts and none in others, so the names mustn't match either way: "Big", U+2800,
// "barn" is the same as both "Bigbarn" and "Big barn".
fn read_the_same(first: Str, second: Str) -> Bool {
  ["", " "].any(wide_blank => as_read(first, wide_blank) == as_read(second, wide_blank))
}

// `wide_blank` is what each of those is taken for.
fn as_read(name: Str, wide_blank: Str) -> Text {
  var seen = ""
  for letter in name.chars {
    match look_of(letter) {
      :visible | :space => seen.push_char(letter)
      :wide_blank => seen.add(wide_blank)
      :nothing => {}
    }
  }

  unicode.name_key(unicode.words(seen).join(" "))
}

// ## How a character is drawn

type Look = visible | space | wide_blank | nothing

fn look_of(letter: Char) -> Look {
  match letter {
    // The blank Braille cell, the musical note with no head, and the Hangul fillers.
    '\u{2800}' | '\u{1d159}' | '\u{115f}' | '\u{1160}' | '\u{3164}' | '\u{ffa0}' => :wide_blank
    // The marks around an annotation, and the stand-in for a picture. Unicode doesn't call these
    // ignorable.
    '\u{fff9}'..='\u{fffc}' => :nothing
    _ if letter.is_space() => :space
    _ if unicode.is_default_ignorable(letter) or unicode.category(letter) == :control => :nothing
    else => :visible
  }
}
