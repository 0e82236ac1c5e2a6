// Generated prose, which is dense in the things that rules and tokens depend on.

const spaces = " | | | | | | | | | |  |\u{a0}|\u{202f}|\u{2009}|\n|\t"
const words = "a|w|J|R|M|Smith|mot|kg|h|com|http|extraordinary|1|10|30|10:30|a.b/c?d"
const marks = ".|.|,|:|:|;|?|!|/|@|-|'|%|=|(|)|«|»|::|[|]:|[::1]:"
const oddities = "e\u{301}|\u{301}|\u{ad}|🇫|👩|\u{200d}"
const fragments: List<Text> = "{spaces}|{words}|{marks}|{oddities}".split('|').map(s => copy s)

// Longer texts would only slow the tests down. test/large.stet has the long ones.
pub type Picks = List<u8> where it.size <= 200

pub fn prose(picks: [u8]) -> Text {
  picks.map(pick => copy fragments[Int(pick) % fragments.size]).join("")
}

// Shows an unbreakable space as ~ and a narrow one as ^.
pub fn visible(text: Str) -> Text { text.replace("\u{a0}", "~").replace("\u{202f}", "^") }
