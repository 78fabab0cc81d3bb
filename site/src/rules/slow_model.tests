// A slow model of what fits and of the hints, written from their rules. It works on text such as
// "RAKW" and "ABBA", tries every pair of routines, and shares no code with the real thing.

pub data Game { start: u8, truth: [Text; 2], revealed: [Size; 2], notebook: List<Text> }

// Every word of a length, in alphabetical order if the letters are.
fn words(letters: Str, length: Int) -> List<Text> {
  if length == 0 { return [""] }
  words(letters, length - 1).flat_map(word => letters.bytes.map(last => "{word}{Char(last)}"))
}

pub fn Game.orders(self) -> List<Text> {
  words("AB", @truth[0].size + @truth[1].size)
    .filter(order => { order.bytes.count(turn => turn == 'A') == @truth[0].size })
}

pub fn Game.uninterrupted(self) -> [Text; 2] {
  (albas, basils) = ("A".repeat(@truth[0].size), "B".repeat(@truth[1].size))
  [albas + basils, basils + albas]
}

fn Game.play(self, pair: [Text], order: Str) -> Text {
  var counter = Int(@start), in_mind = [0, 0], done = [0, 0], stripes = ""
  for turn in order.bytes {
    who = Int(turn - 'A')
    match pair[who][done[who]] {
      'R' => in_mind[who] = counter
      'A' => in_mind[who] += 1
      'K' => stripes.add("{who}:{in_mind[who]} ")
      else => counter = in_mind[who]
    }

    done[who] += 1
  }

  "{stripes}= {counter}"
}

pub fn Game.fitting(self) -> List<[Text; 2]>? {
  if not @uninterrupted().all(order => @notebook.has(order)) { return none }
  var found = List<[Text; 2]>()
  for alba in words("RAKW", @truth[0].size) {
    for basil in words("RAKW", @truth[1].size) {
      pair = [alba, basil]
      if [0, 1].all(who => pair[who].starts_with(@truth[who].first_bytes(@revealed[who])))
          and @notebook.all(order => @play(pair, order) == @play(@truth, order)) {
        found.push(pair)
      }
    }
  }

  found
}

// A dot in the marks is a blank.
pub fn Game.hint(self, marks: [Text; 2]) -> Text {
  for order in @uninterrupted() {
    if not @notebook.has(order) { return "missing {order}" }
  }

  pairs = @fitting() else panic("both trials are there")
  var ruled_out = List<Text>(), deducible = List<Text>()
  for who, initial in ["A", "B"] {
    for index, mark in marks[who].bytes {
      possible = Set.of(pairs.map(pair => pair[who][index]))
      if mark != '.' and not possible.has(mark) { ruled_out.push("ruled out {initial}{index + 1}") }
      if mark == '.' and possible.size == 1 { deducible.push("deducible {initial}{index + 1}") }
    }
  }

  if (ruled_out + deducible).first() is some(hint) { return hint }
  for changes in 0..16 {
    for order in @orders() {
      if order.replace("AB", "A B").replace("BA", "B A").words().list().size == changes + 1
          and Set.of(pairs.map(pair => @play(pair, order))).size > 1 {
        return "telling {order}"
      }
    }
  }

  "nothing more"
}
