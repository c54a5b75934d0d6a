// Draws respelled names, for the tests of the modules that refuse them.
import ./samples { name }

// The ways that each part of an id can come out, once it has been pasted or exported.
pub table Glyph | spellings: List<Text> {
  letter        | ["e", "E", "\u{ff25}", "e\u{200b}", "\u{1}e", "e\u{fff9}"]
  one           | ["1", "\u{ff11}", "1\u{ad}"]
  ten           | ["10", "\u{ff11}\u{ff10}"]
  dash          | ["-", "\u{2010}", "\u{2011}", "\u{2013}", "\u{2014}", "\u{2212}"]
  spaced        | ["x y", "x  y", "x\u{a0}y", "x\ty", "x\u{202f}y", "x \u{200b} y"]
}

// A number may gain or lose its leading zeros too.
pub fn spell(id: [Glyph; 3], ways: [u8; 4]) -> Name {
  var text = if id.all(glyph => glyph is :one | :ten) { "0".repeat(Int(ways[3]) % 3) } else { "" }
  for at, glyph in id {
    text.add(glyph.spellings[Int(ways[at]) % glyph.spellings.size])
  }

  name(text)
}
