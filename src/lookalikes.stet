// Which differences between two choices the page wouldn't show.
import unicode

// A Braille blank counts as a space. Invisible characters count for nothing, except that joiners,
// selectors and tags count in an emoji, or after a letter that they shape.
pub fn as_shown(text: Str) -> Text {
  var chars = List<Char>()
  for c in text.replace("\u{2800}", " ").chars {
    if not is_invisible(c) or shaper(c) is not none { chars.push(c) }
  }

  // `base` is the last character that showed, passing over accents and vowel signs.
  var shown = "", base = ' '
  for at, c in chars {
    if shaper(c) is some(kind) {
      next = chars.get(at + 1) else ' '
      if is_in_emoji(kind, base, next) or shapes_letter(kind, base) { shown.push_char(c) }
    } else {
      shown.push_char(c)
      if unicode.mark_category(c) is none { base = c }
    }
  }

  unicode.words(unicode.nfc(shown)).join(" ")
}

// Unicode doesn't list those that stand for an annotation or an object, but a browser hides them.
fn is_invisible(c: Char) -> Bool {
  unicode.is_default_ignorable(c) or c is '\u{fff9}'..='\u{fffc}'
}

type Shaper = joiner | non_joiner | emoji_selector | variant_selector | mongolian_selector | tag

fn shaper(c: Char) -> Shaper? {
  match c {
    '\u{200d}' => :joiner
    '\u{200c}' => :non_joiner
    '\u{fe0e}' | '\u{fe0f}' => :emoji_selector
    '\u{fe00}'..='\u{fe0d}' | '\u{e0100}'..='\u{e01ef}' => :variant_selector
    '\u{180b}'..='\u{180d}' | '\u{180f}' => :mongolian_selector
    '\u{e0020}'..='\u{e007f}' => :tag
    else => none
  }
}

const key_cap = '\u{20e3}'
const black_flag = '\u{1f3f4}'

fn is_in_emoji(kind: Shaper, base: Char, next: Char) -> Bool {
  match kind {
    :joiner => is_emoji(base) and is_emoji(next)
    :emoji_selector => is_emoji(base) or next == key_cap
    :tag => base == black_flag
    :non_joiner | :variant_selector | :mongolian_selector => false
  }
}

const emoji_ranges = unicode.property_ranges("Emoji") else panic("Unicode has that property")

// Unicode also lists the digits, # and *, which are only emoji on a key cap.
fn is_emoji(c: Char) -> Bool {
  c > '\u{7f}' and emoji_ranges.chunks(2).any(range => range[0] <= Int(c) <= range[1])
}

fn shapes_letter(kind: Shaper, base: Char) -> Bool {
  if not unicode.is_letter(base) { return false }
  match unicode.script(base) {
    // These join their letters.
    :arabic | :syriac | :nko | :mandaic | :adlam | :hanifi_rohingya | :mongolian | :phags_pa => true

    // These merge or stack their consonants.
    :devanagari | :bengali | :gurmukhi | :gujarati | :oriya | :tamil | :telugu | :kannada => true
    :malayalam | :sinhala | :myanmar | :khmer | :balinese | :javanese | :newa | :chakma => true

    // A selector picks a variant of a Chinese character, and a joiner does nothing to one.
    :han => kind is :variant_selector
    else => false
  }
}
