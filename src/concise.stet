// Speech that leaves out what a listener can do without.
import ./bracket_rule
import ./brackets { Ending }
import ./document { Reading }
import ./numbers
import ./prose
import ./span { Span }
import ./spelling
import ./token { Shape, Token, text_of }
import ./utterance { Utterance, point_into }
import ./voice { Detail, Voice }
import ./words

// True of an operator, a bracket with no partner on its line, and a dot that's next to another.
pub spec fn is_essential(reading: Reading, at: Int) -> Bool {
  token = reading.tokens.get(at) else return false
  has_partner = reading.pairings.get(at) is some(some(_))
  touches_dot =
    text_of(reading.tokens[..at]).last() == '.' or text_of(reading.tokens[at + 1..]).first() == '.'
  match token.kind {
    :operator(_) | :symbol => true
    :open(_) | :close(_) => not has_partner
    :separator => token.span.text == "." and touches_dot
    else => false
  }
}

// True if these are the right words for an operator, a symbol, a separator or a bracket.
pub spec fn are_words_for(text: Str, token: Token) -> Bool {
  match token.kind {
    :operator(wording) => text == wording
    :symbol | :separator => any c: Char {
      utf8_chars(token.span.text).first() == Int(c) and spelling.names(text, c)
    }
    :open(shape) => text == "open {shape.name}"
    :close(shape) => text == "close {shape.name}"
      or text == "unmatched close {shape.name}"
      or text.bytes.starts_with(if shape is :brace { "end " } else { "close {shape.name} of " })
    else => false
  }
}

pub spec fn covers(utterance: Utterance, token: Token) -> Bool {
  utterance.span == token.span and are_words_for(utterance.text, token)
}

// True if every essential token among the first `count` is spoken.
pub spec fn covers_essentials(utterances: [Utterance], reading: Reading, count: Int) -> Bool {
  every at in 0..count {
    if is_essential(reading, at) {
      any utterance in utterances { covers(utterance, reading.tokens[at]) }
    }
  }
}

// True if every empty pair that opens among the first `count` tokens is spoken, by its shape.
pub spec fn covers_empty_pairs(utterances: [Utterance], reading: Reading, count: Int) -> Bool {
  count <= reading.tokens.size and every at in 0..count {
    if reading.tokens[at].kind is :open(shape) and reading.empty_pairs[at] is some(pair) {
      any utterance in utterances {
        utterance.span == pair and utterance.text == "empty {shape.name}s"
      }
    }
  }
}

pub fn speak(reading: Reading, voice: Voice) -> List<Utterance> {
  claim covers_essentials(result, reading, reading.tokens.size)
  claim covers_empty_pairs(result, reading, reading.tokens.size)
  claim point_into(result, reading.line)

  var utterances = List<Utterance>()
  for at in 0..reading.tokens.size { utterances.append(speak_token(reading, at, voice)) }

  // Silence would leave her waiting, so a line of nothing but punctuation is read out.
  if utterances.is_empty() {
    utterances = reading.tokens.flat_map(token => speak_as_symbol(token))
  }

  utterances
}

fn speak_token(reading: Reading, at: Size, voice: Voice) -> List<Utterance> {
  require at < reading.tokens.size
  claim if is_essential(reading, at) { result.size > 0 and covers(result[0], reading.tokens[at]) }
  claim if reading.tokens[at].kind is :open(shape) and reading.empty_pairs[at] is some(pair) {
    result.size == 1 and result[0].span == pair and result[0].text == "empty {shape.name}s"
  } else {
    point_into(result, reading.tokens[at].span)
  }

  Token { kind, span, .. } = reading.tokens[at]
  is_brief = voice.detail is :brief
  text: Text = match kind {
    :space => return []
    :name => voice.say_name(span.text)
    :number => numbers.say(span.text)
    :operator(wording) => wording
    :open(shape) | :close(shape) => return speak_bracket(reading, at, shape, voice)
    :separator if is_silent_separator(reading.tokens, at, voice.detail) => return []
    :separator | :symbol => spelling.char_name(words.first_char(span.text))
    :region_start(region) => region.name
    :region_text(region) if not is_brief => return prose.speak(span, region, voice)
    :region_text(region) if at == 0 => region.name
    :region_end(region, began_earlier) if began_earlier or not is_brief => "end {region.name}"
    :region_text(_) | :region_end(_, _) => return []
  }

  [Utterance { text, span }]
}

fn speak_bracket(reading: Reading, at: Size, shape: Shape, voice: Voice) -> List<Utterance> {
  require at < reading.tokens.size

  Token { kind, span, .. } = reading.tokens[at]
  match bracket_rule.mention_of(reading, at, voice.detail) {
    :silent => []
    :empty_pair(pair) => [Utterance { text: spelling.empty_pair_name(shape), span: pair }]
    :shape_only => {
      text = if kind is :open(_) { "open {shape.name}" } else { "close {shape.name}" }
      [Utterance { text, span }]
    }
    :ending(ending) => speak_ending(shape, ending, span, voice)
  }
}

fn speak_ending(shape: Shape, ending: Ending, span: Span, voice: Voice) -> List<Utterance> {
  from span

  :closes(label, missing) =
    ending else return [Utterance { text: "unmatched close {shape.name}", span }]
  text = match shape {
    _ if label.is_empty() => "close {shape.name}"
    :brace => "end {voice.say_label(label)}"
    :paren | :bracket => "close {shape.name} of {voice.say_label(label)}"
  }

  [Utterance { text, span }] + missing.map(inner => utterance.missing_bracket(inner, span))
}

fn is_silent_separator(tokens: [Token], at: Size, detail: Detail) -> Bool {
  require at < tokens.size
  proved require every token in tokens { not token.span.text.is_empty() }

  rest = tokens[at + 1..]
  match tokens[at].span.text {
    "." if rest.first()?.kind is some(:number) => false  // `.5` isn't 5.
    "." if ends_in_dot(tokens[..at]) or starts_with_dot(rest) => false
    ";" if rest.all(token => token.is_filler()) => true
    else => detail is :brief
  }
}

// The dot may be part of a marker, as when `..` is an operator and the code has `...`.
fn ends_in_dot(tokens: [Token]) -> Bool {
  claim result == (text_of(tokens).last() == '.')
  proved require every token in tokens { not token.span.text.is_empty() }

  tokens.last_where(token => not token.is_in_operator) is some(last)
    and last.span.text.ends_with(".")
}

fn starts_with_dot(tokens: [Token]) -> Bool {
  claim result == (text_of(tokens).first() == '.')
  proved require every token in tokens { not token.span.text.is_empty() }

  tokens.first_where(token => not token.is_in_operator) is some(first)
    and first.span.text.starts_with(".")
}

fn speak_as_symbol(token: Token) -> List<Utterance> {
  claim point_into(result, token.span)

  token.span.split(words.run_size)
    .filter(run => not words.starts_in_space(run.text))
    .map(run => Utterance { text: spelling.say_run(run.text), span: run })
}
