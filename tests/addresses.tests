// Draws clock times and addresses from their parts, and puts them among drawn prose and rules.

import nobreak { respace, respace_html }
import unicode
import nobreak/languages
import ../helpers { DrawnProfile, Picks, prose }
import ../test/support/profiles { everywhere }

// Makes each choice from the next of some drawn numbers.
type Dice { rolls: [u8; 32], used: Size = 0 }

fn Dice.below(edit self, count: Int) -> Int {
  @used += 1
  Int(@rolls[@used % 32]) % count
}

// `options` has a space between each two, and ∅ stands for nothing.
fn Dice.pick(edit self, options: Str) -> Text {
  list = options.words().list()
  list[@below(list.size)].replace("∅", "")
}

fn Dice.clock_time(edit self) -> Text {
  hour = @below(24).zero_pad(1 + @below(2))
  minute = @below(60).zero_pad(2)
  match @below(4) {
    0 => "{hour}{@pick("h H . :")}{minute}"
    1 => "{hour}:{minute}{@pick("am PM p.m h")}"
    2 => "{hour}:{minute}-{@below(24)}:{minute}"
    else =>
      "{@pick("∅ 2027-01-07T")}{hour}:{minute}:59{@pick("∅ .5 ,25")}{@pick("∅ Z +01:00 -0500")}"
  }
}

fn Dice.name(edit self) -> Text {
  @pick("a J kg 10 1password 3m x-y a_b exämple e\u{301} мир xn--caf-dma r3---sn 1--2--3m--a")
}

fn Dice.domain(edit self) -> Text {
  "{@pick("∅ www. 1.")}{@name()}.{@pick("fr com co.uk xn--p1ai")}"
}

fn Dice.ipv4(edit self) -> Text { "{@below(256)}.{@below(256)}.{@below(256)}.{@below(256)}" }

fn Dice.ipv6(edit self) -> Text {
  "{@pick("∅ fe80 2001:db8 64:ff9b 1")}::{@pick("∅ 1 a ffff:10.0.0.1 8a2e:370 1%eth0")}"
}

fn Dice.network_address(edit self) -> Text {
  match @below(4) {
    0 => "{@ipv4()}{@pick("∅ :22 /24")}"
    1 => "{@ipv6()}{@pick("∅ /64")}"
    2 => "[{@ipv6()}]:{@below(256)}"
    else => List.filled_by(6, _ => @below(256).hex(2)).join(@pick(": -"))
  }
}

fn Dice.web_address(edit self) -> Text {
  start = match @below(5) {
    0 => @domain()
    1 => "{@pick("http https git+ssh")}://{@pick("∅ ann:pw@")}{@domain()}"
    2 => "{@ipv4()}{@pick("∅ :8080")}"
    3 => "[{@ipv6()}]:{@below(256)}"
    else => "http://{@network_address()}"
  }

  path = @pick("∅ / /a /~ann/ /a;b,c /a_(b) /a%20b /1,5 /a:b!c /@ann /$x*y /x--y /v1...v2")
  "{start}{path}{@pick("∅ ?a ?q= ?a=1&b[]=2 ?a=b;c ?a=x|y ?t=10:30")}{@pick("∅ # #top #!/a")}"
}

// It has a scheme, and no host.
fn Dice.hostless_address(edit self) -> Text {
  start = "{@pick("magnet mailto data sms urn web+x")}:{@pick("∅ ? ; , + #")}"
  "{start}{@name()}{@pick("∅ =a:b ,a ?a=1&b=2 ;a!b")}"
}

fn Dice.email_address(edit self) -> Text {
  user = "{@pick("∅ ∅ _ __")}{@name()}{@pick("∅ .lee +news 'Neil _ =x %b")}"
  "{@pick("∅ ∅ mailto:")}{user}@{@domain()}{@pick("∅ ?subject=Hi")}"
}

fn Dice.file_address(edit self) -> Text {
  slash = @pick(`/ \`)
  start = @pick("∅ . .. ../.. ~ ~ann .git _build __a__ _2027 C: src a--b _a--b {slash}server")
  "{start}{slash}{@pick("∅ a.txt .a 10kg a,b a(1).txt *.stet a--b")}{@pick("∅ {slash}")}"
}

type Sort = clock_time | web | hostless | email | network | file

fn drawn_address(sort: Sort, rolls: [u8; 32]) -> Text {
  var dice = Dice { rolls }
  match sort {
    :clock_time => dice.clock_time()
    :web => dice.web_address()
    :hostless => dice.hostless_address()
    :email => dice.email_address()
    :network => dice.network_address()
    :file => dice.file_address()
  }
}

// This shows every gap that the package sees.
const spreading = everywhere(:ordinary, limit: 0)

fn spread(text: Str) -> Text { respace(text, spreading).text }

test "a clock time or an address has no gap, and takes in none of the marks around it" (
  rolls: [u8; 32],
) {
  for sort in Sort.all {
    kept = drawn_address(sort, rolls)
    expect spread(kept) == kept
    expect spread("«({kept})»") == "« ( {kept} ) »"
    for mark in [",", ".", ";", "?", "!"] { expect spread("{kept}{mark}") == "{kept} {mark}" }
  }
}

test "clock times and addresses come out as they went in, under any rules" (
  before: Picks,
  sort: Sort,
  rolls: [u8; 32],
  after: Picks,
  drawn: DrawnProfile,
) {
  kept = drawn_address(sort, rolls)

  // The prose has no §, so these show that it's this copy of the address that's found.
  text = "{prose(before)}§ {kept} §{prose(after)}"
  for profile in [drawn.profile(), languages.french()] {
    (_, from_address) = respace(text, profile).text.cut_text("§")
    (between, _) = (from_address else panic("a § was lost")).cut_text("§")
    expect between.contains(kept)
  }
}

// What an author may put in an address, to style a part of it or to let it wrap.
const unseen_markup: List<Text> = ["<wbr>", "<WBR/>", "<b>", "</span>", "<!-- ? -->"]

test "a clock time or an address stays whole with unseen markup at any place inside" (
  sort: Sort,
  rolls: [u8; 32],
) {
  address = drawn_address(sort, rolls)
  for markup in unseen_markup {
    for (at, _) in unicode.char_indices(address) {
      html = "{address[..at]}{markup}{address[at..]}"
      expect respace_html(html, spreading).text == html
    }
  }
}

// Each of these can only be the start of an address.
fn Dice.sure_start(edit self) -> Text {
  match @below(4) {
    0 => @pick("https:// file:/// git+ssh://")
    1 => "{@domain()}{@pick("/ ?q= #")}"
    2 => "mailto:{@name()}@{@domain()}?subject="
    else => @pick(`/home/ src/lib/ ./ ../ ~/ ~ann/ .git/ C:\ \\server\ 10.0.0.1/a/`)
  }
}

const symbols = `!"#$%&'()*+,-./:;<=>?@[\]^_{|}~–—…€°«»“”❤`

// A » that the address didn't open closes a quotation around it, so here each has its «.
fn solid(text: Str) -> Text { unicode.words(text).join("").replace("»", "a«b»") }

test "an address goes on to its last letter, whatever characters come before that" (
  rolls: [u8; 32],
  picks: Picks,
  noise: Text,
) {
  var dice = Dice { rolls }
  marks = symbols.char_list()
  inside = picks.map(pick => "{marks[Int(pick) % marks.size]}{dice.pick("∅ ∅ a 1")}").join("")
  for middle in [inside, prose(picks), noise] {
    kept = "{dice.sure_start()}{solid(middle)}z"
    expect spread(kept) == kept
  }
}

test "words with one slash or period aren't so surely an address, and end at a dash or a quote" {
  expect spread("et/ou—a") == "et/ou — a"
  expect spread("U.S.—10") == "U.S . — 10"
  expect spread("«oui»/«non»") == "« oui » / « non »"
}

test "a number, a clock time or an underscore doesn't take in the prose that touches it" {
  expect spread("1.2.3?Oui 10:30:59.5,puis 2:?Non") == "1.2.3 ? Oui 10:30:59.5 , puis 2 : ? Non"
  expect spread("_J.R.R. _10 __a__") == "_ J.R.R . _ 10 _ _ a _ _"
}

test "an address ends with the quotation that it's in" {
  expect spread("«https://a.fr/b»[1]") == "« https://a.fr/b » [ 1 ]"
  expect spread("«https://a.fr/«b»»,«c»") == "« https://a.fr/«b» » , « c »"
}
