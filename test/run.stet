// Checks the built server for what a simulation can't show: real sockets, and the largest sizes.
import exec
import json
import net
import streams { LineReader }
import unix
import ./built_server
import ./requests { abbreviation, detail, interrupt, line, no_pace, pace, where_am_i }

const max_line_size = 65_536
const max_open_blocks = 10_000

fn main() {
  (server, port) = built_server.start()

  for level in ["brief", "normal", "full"] {
    check_longest_lines(port, level)
    check_longest_comments_and_strings(port, level)
    check_longest_words(port, level)
    check_longest_lines_of_operators(port, level)
    check_widest_empty_pairs(port, level)
    check_deepest_blocks(port, level)
  }

  check_long_file(port)
  check_where_under_load(port)
  check_interrupt_under_load(port)
  check_closed_sending_side(port)

  // On Windows, :term is a kill.
  stopped = exec.stop(server, :term, 10s)
  if stopped is not :exited(0) and Process.system() is not :windows {
    panic("the server didn't stop cleanly")
  }
}

// These overfill the queue several times, and none may be refused.
fn check_longest_lines(port: net.Port, level: Str) {
  var editor = Editor(port)
  editor.choose(detail(level))
  editor.choose(abbreviation("a", "x".repeat(100)))

  patterns = ["+-", "a ", "a_", "aB", "é", ";;", "()", `{}`, `a{a}`, "))", "(("]
  for number, pattern in patterns {
    editor.send(line(pattern.repeat(max_line_size / pattern.size), number))
  }

  editor.expect_lines(patterns.size)
}

// No proof covers a connection's limits on time and memory, which would end it as a panic would.
fn check_longest_comments_and_strings(port: net.Port, level: Str) {
  var editor = Editor(port)
  editor.choose(detail(level))
  editor.choose(
    `{"type":"language","block_comments":[{"open":"/*","close":"*/","nests":true}],`
      + `"strings":[{"open":"'","close":"'","escape":"^","multiline":true}]}`
  )

  in_comment = ["/* ", "a'b ", "é-+", "*/ "].map(pattern => pattern.repeat(max_line_size / 4))
  in_string = ["^'", "aB", " \t", "''"].map(pattern => pattern.repeat(max_line_size / 2))
  lines = in_comment + ["'"] + in_string
  for number, text in lines { editor.send(line(text, number)) }

  editor.expect_lines(lines.size)
}

// Each is one number or word, in code and then in a string, where the last is full of its marker.
fn check_longest_words(port: net.Port, level: Str) {
  var editor = Editor(port)
  editor.choose(detail(level))
  editor.choose(`{"type":"language","strings":[{"open":"'","close":"E","multiline":true}]}`)

  words = ["1_", "1e", "0x", "EE"].map(pattern => pattern.repeat(max_line_size / 2))
  lines = words + ["'"] + words
  for number, text in lines { editor.send(line(text, number)) }

  editor.expect_lines(lines.size)
}

// Each character is both an operator and a bracket, and so may have two phrases.
fn check_longest_lines_of_operators(port: net.Port, level: Str) {
  var editor = Editor(port)
  editor.choose(detail(level))
  operators =
    ["\{", "}", "()".repeat(16)].map(marker => "{json.quote(marker)}:{json.quote("x".repeat(100))}")
  editor.choose(`{"type":"language","operators":{` + operators.join(",") + "}}")

  patterns = ["}}", `{}`, "()", `{{`]
  for number, pattern in patterns { editor.send(line(pattern.repeat(max_line_size / 2), number)) }

  editor.expect_lines(patterns.size)
}

// At full detail, the one phrase names every run of spaces and tabs.
fn check_widest_empty_pairs(port: net.Port, level: Str) {
  var editor = Editor(port)
  editor.choose(detail(level))
  for pattern in ["  ", " \t"] {
    editor.send(line("(" + pattern.repeat(max_line_size / 2 - 1) + ")", 0))
    phrase = editor.receive()
    is_whole = phrase.at("end").int() == max_line_size and phrase.at("last").bool()
    if not is_whole or not phrase.at("text").text().starts_with("empty parens") {
      panic("an empty pair wasn't one phrase")
    }
  }
}

// One line ends as many indented blocks as may be open, and each has the longest of names.
fn check_deepest_blocks(port: net.Port, level: Str) {
  var editor = Editor(port)
  editor.choose(detail(level))
  editor.choose(abbreviation("a", "x".repeat(100)))
  editor.choose(`{"type":"language","indented_blocks":true,"definitions":["def"],"tab_width":100}`)
  for width in 0..=max_open_blocks {
    heading = "\t".repeat(width / 100) + " ".repeat(width % 100) + "def " + "a_".repeat(32)
    editor.send(line(heading, 0, quiet: true))
  }

  // The answer points to the headings, so it passes for line 0.
  editor.send(where_am_i)
  editor.send(line("(".repeat(max_line_size), 1))
  editor.expect_lines(2)
}

// The editor writes all of it before it reads anything.
fn check_long_file(port: net.Port) {
  var editor = Editor(port)
  lines = List.filled_by(50_000, number => line("  total += priceOf(items[i]) * 2;", number))
  editor.send(lines.join("\n"))
  editor.expect_lines(lines.size)
}

// The lines fill the queue, but the editor isn't holding it back, so nothing may be refused.
fn check_where_under_load(port: net.Port) {
  var editor = Editor(port)
  editor.choose(pace(0))
  for number in 0..2 { editor.send(line("+".repeat(max_line_size), number)) }

  editor.choose("{no_pace}\n{where_am_i}")
  editor.expect_lines(2)
  if editor.receive().at("text").text() != "top level" { panic("where wasn't answered") }
}

fn check_interrupt_under_load(port: net.Port) {
  var editor = Editor(port)
  editor.send(line("+".repeat(max_line_size), 1))
  _ = editor.receive()
  editor.send(interrupt)
  editor.send(line("after", 2))

  var heard = 1, reply = editor.receive()
  while reply.at("type").text() == "phrase" {
    heard += 1
    reply = editor.receive()
  }

  if heard + reply.at("discarded").int() != max_line_size { panic("phrases went missing") }
  if editor.receive().at("text").text() != "after" { panic("an old phrase followed the interrupt") }
}

fn check_closed_sending_side(port: net.Port) {
  var editor = Editor(port)
  editor.send(line("+".repeat(max_line_size), 0))
  Net.shutdown(editor.socket)
  editor.expect_lines(1)
}

type Editor { socket: net.Conn, replies: LineReader }

fn Editor.new(port: net.Port) -> Editor {
  Editor { socket: net.connect("127.0.0.1", port), replies: LineReader.new_fail_fast(8 << 20) }
}

fn Editor.send(self, message: Str) { @socket.add("{message}\n") }

fn Editor.choose(edit self, setting: Str) {
  @send(setting)
  if @receive().at("type").text() != "ok" { panic("a setting was refused") }
}

fn Editor.receive(edit self) -> json.Doc {
  if not @socket.next_line(edit @replies) { panic("the server closed the connection") }
  json.parse(@replies.line())
}

// Reads the phrases of the lines from 0 up to `count`, and checks that none is lost or misplaced.
fn Editor.expect_lines(edit self, count: Int) {
  var number = 0, id = 0
  while number < count {
    phrase = @receive()
    id += 1
    if phrase.at("id").int() != id or phrase.at("line").int() != number { panic("out of order") }
    if phrase.at("last").bool() { number += 1 }
  }
}
