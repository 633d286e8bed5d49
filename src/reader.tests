// Reads a list of lines as a new file, for the tests that need no connection.
import ./delivery
import ./document { Document, Reading }
import ./label { Label }
import ./language { Language }
import ./protocol { Phrase }
import ./samples { sample_language, voice_at }
import ./voice { Detail }

// For each line, this has its reading, and the document as that line left it.
pub data ReadFile { readings: List<Reading>, documents: List<Document> }

pub fn read_lines(lines: [Text], language: Language = sample_language) -> ReadFile {
  from lines

  var document = Document(), readings = List<Reading>(), documents = List<Document>()
  for line in lines {
    readings.push(document.read(language, line))
    documents.push(document)
  }

  ReadFile { readings, documents }
}

pub fn last_reading(lines: [Text], language: Language = sample_language) -> Reading {
  from lines

  read_lines(lines, language).readings[lines.size - 1]
}

pub fn document_after(lines: [Text], language: Language = sample_language) -> Document {
  read_lines(lines, language).documents[lines.size - 1]
}

// Returns the labels of the open blocks, innermost first.
pub fn open_labels(document: Document) -> List<Label> {
  List.filled_by(document.depth(), at => document.open_block(at).label)
}

// Returns the phrases of the last line.
pub fn phrases_of(
  detail: Detail,
  lines: [Text],
  language: Language = sample_language,
) -> List<Phrase> {
  delivery.phrases_for(0, last_reading(lines, language), voice_at(detail))
}

// Returns the words of the last line, with commas between its phrases.
pub fn said(detail: Detail, lines: [Text], language: Language = sample_language) -> Text {
  phrases_of(detail, lines, language).map(phrase => phrase.text).join(", ")
}

pub fn with_columns(phrase: Phrase) -> Text { "{phrase.text} {phrase.start}-{phrase.end}" }
