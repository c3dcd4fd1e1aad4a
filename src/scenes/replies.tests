// What the tests in this folder read from the server's replies.
import server/scenarios { Reply }

pub fn id_of(reply: Reply) -> Text { reply.text_at("id") }

pub fn is_saved(submission: Reply) -> Bool { submission.status() == 201 }

pub fn passed(submission: Reply) -> Bool { submission.json_at("passed") == "true" }

pub fn race_counts(submission: Reply) -> (Int, Int) {
  (submission.int_at("race_count"), submission.int_at("new_race_count"))
}

pub fn gives_back(rerun: Reply, original: Reply) -> Bool {
  rerun.status() == 200 and rerun.body == original.body
}

pub fn ids_in(page: Reply) -> List<Text> {
  List.filled_by(page.int_at("submissions.size"), i => page.text_at("submissions.{i}.id"))
}

pub fn reported_in(page: Reply) -> List<Text> {
  List.filled_by(page.int_at("reports.size"), i => page.text_at("reports.{i}.function"))
}

pub fn variables_in(page: Reply) -> List<Text> {
  List.filled_by(page.int_at("races.size"), i => page.text_at("races.{i}.variable"))
}
