import ./elf { Library }

// Gives the signs that are enough by themselves.
fn enough_for(found: Contents) -> Text {
  signs = [
    ("code", Signs { has_code: true }),
    ("written", Signs { has_written_pages: true }),
    ("segments", Signs { has_segments: true }),
    ("nothing", Signs {}),
  ]

  signs.filter(((_, sign)) => counts_as_loaded(sign, found)).map(((name, _)) => name).join(" ")
}

test enough_for {
  :library(Library {})              => "code written"
  :left_out(:changed_meanwhile)     => "code written"
  :left_out(:unreadable(:denied))   => "code written"
  :left_out(:damaged(:truncated))   => "code written"
  :left_out(:doubted(:lost_header)) => "code segments"
  :left_out(:deleted)               => "code written segments"
  :left_out(:doubted(:replaced))    => "code written segments"
  :left_out(:doubted(:overwritten)) => "code written segments"
  :left_out(:doubted(:modified))    => "code written segments"
}
