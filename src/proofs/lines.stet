// Facts about a file's lines, for the journal's claims.
part of journal

proof fn first_line(contents: [u8]) {
  claim if contents.cut('\n') is (line, some(rest)) {
    contents.parts('\n') == [line] + rest.parts('\n')
  } else {
    contents.parts('\n').size == 1
  }
}

// Whatever follows a whole line leaves the lines so far as they were.
proof fn lines_join(whole: [u8], tail: [u8]) {
  require whole.is_empty() or whole.last() == '\n'

  spec lines = whole.parts('\n')
  claim (whole + tail).parts('\n') == lines[..lines.size - 1] + tail.parts('\n')
}

proof fn one_more_line(contents: [u8], answers: [Answer], line: [u8], answer: Answer) {
  require lists(contents, answers), is_line_of(line, answer), not line.has('\n')

  claim lists(contents + line + ['\n'], answers + [answer])

  lines_join(contents, line + ['\n'])
}

proof fn lines_are_kept(saved: [u8], answers: [Answer], contents: [u8]) {
  require lists(saved, answers), saved.is_prefix_of(contents)

  claim answers.size < contents.parts('\n').size
  claim every i, answer in answers { is_line_of(contents.parts('\n')[i], answer) }
  claim if not contents[saved.size..].has('\n') { contents.parts('\n').size == answers.size + 1 }

  lines_join(saved, contents[saved.size..])
}
