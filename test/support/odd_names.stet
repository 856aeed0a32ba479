// Names with every punctuation mark in every part.

import makerules { Step }

pub fn texts() -> List<Text> {
  var odd: List<Text> = [
    "define", "export", "include", "override", "private", "vpath", "-", "a  b", ".c.o", "é",
    "$(x)y", "$*", "a (1) b", "a := b", "a: b", "a%b%c", "'a'",
  ]

  for byte in u8(' ')..='~' {
    if byte.is_letter() or byte.is_digit() or byte == '/' { continue }
    odd.append(["{Char(byte)}a", "a{Char(byte)}b", "a{Char(byte)}"])
  }

  odd
}

// The pairs of names that a step may use.
pub fn pairs() -> List<(Text, Text)> {
  odd = texts()

  // The rest are 52 with one of *?[\, 6 that end with a space, & or ), and 3 that begin with ~.
  accepted = odd.flat_map(text => layouts(text)).filter(((first, _)) => is_accepted(first))
  if accepted.size != 391 {
    panic("{accepted.size} of {odd.size * 4} layouts were accepted")
  }

  accepted
}

// Pairs of names, each of which puts the text in a different part of a pattern.
fn layouts(text: Str) -> List<(Text, Text)> {
  [
    ("{text}", "plain"),
    ("{text}/one", "{text}/two"),
    ("one.{text}", "two.{text}"),
    ("{text}1.f", "{text}2.f"),
  ]
}

pub fn is_accepted(file: Str) -> Bool {
  _ = makerules.plan([Step { name: "try", command: [:word("true"), :output(file)] }]) catch _ {
    return false
  }

  true
}
