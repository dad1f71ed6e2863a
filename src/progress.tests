test "any text and its locks are resumed as they were" (typed: Text, more: Text) {
  var state = App { ..App(), level: :neighbors }
  state.editor().toggle_lock()
  state.editor().move(:end)
  state.editor().insert(" {typed}")
  state.editor().insert(more)
  resumed = json.decode_saved<Progress>(json.encode(of(state))).resume()
  expect resumed.level is :neighbors
  expect resumed.editors.map(each_one => each_one.passage)
    == state.editors.map(each_one => each_one.passage)
}

test "a paragraph that the level would never show is refused" {
  saved = `{"level":"warm_up","drafts":[{"level":"warm_up","first":[],"second":[{"text":"x","lock":"free"}]}]}`
  expect json.decode_saved<Progress>(saved) fails json.Error { .. }
  expect json.decode_saved<Progress>(saved.replace("warm_up", "gossip")) succeeds
}

test "a level that was saved as solved is judged by today's rules" {
  text = "This note has 999 words. I have nine words."
  saved = `{"level":"blank_page","drafts":[{"level":"blank_page","first":[{"text":"#","lock":"free"}],"second":[]}]}`
  resumed = json.decode_saved<Progress>(saved.replace("#", text)).resume()
  expect transcript(resumed) == "A Blank Page (not solved yet)\n  {text}\n"
}

test "a file from before the levels on marks and words opens with each draft on its own level" {
  saved = `{"level":"two_pages","drafts":[`
    + `{"level":"autogram","first":[{"text":"One z.","lock":"free"}],"second":[]},`
    + `{"level":"blank_page","first":[{"text":"This note has ninety commas and eight words.","lock":"free"}],"second":[]},`
    + `{"level":"two_pages","first":[{"text":"My neighbor has one word.","lock":"free"}],"second":[{"text":"Hi","lock":"free"}]}]}`
  resumed = json.decode_saved<Progress>(saved).resume()
  expect resumed.level is :two_pages
  expect transcript(resumed).lines() == [
    "The Autogram (not solved yet)",
    "  One z.",
    "A Blank Page (not solved yet)",
    "  This note has ninety commas and eight words.",
    "Two Blank Pages (solved)",
    "  My neighbor has one word.",
    "  Hi",
  ]
}
