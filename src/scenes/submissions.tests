// Submitting a program, and looking up, listing and keeping submissions.
import tasks
import server/scenarios { anonymous }
import ../main { with_server }
import ./clients { listed_ids, sign_up, submit }
import ./programs { logger, safe_program, sharing }
import ./replies { gives_back, id_of, ids_in, is_saved }

with scenarios

test "a submission's reports are counted, and it can be looked up" {
  with_server(() => {
    ann = sign_up("ann")
    reply = submit(ann, sharing(["log", "send"]), commit: "9f2c")
    expect reply.status() == 201 and reply.int_at("report_count") == 2
    expect reply.text_at("project") == "pump" and reply.text_at("commit") == "9f2c"
    expect ann.get("/submissions/{id_of(reply)}").body == reply.body
    expect sign_up("bo").get("/submissions/{id_of(reply)}").status() == 404
  })
}

test "a submission needs a member and a project's name" {
  with_server(() => {
    expect submit(anonymous(), safe_program).status() == 401
    project: Str? = each(none, "", "a%2Fb", "..")
    expect submit(sign_up("ann"), safe_program, project: project).status() == 400
  })
}

test "a project's name, a commit and a program each have a limit in bytes" {
  with_server(() => {
    ann = sign_up("ann")
    expect is_saved(submit(ann, logger, project: "p".repeat(100)))
    expect submit(ann, logger, project: "p".repeat(101)).status() == 400

    commit = "é".repeat(100).percent_encode()
    expect is_saved(submit(ann, logger, commit: commit))
    expect submit(ann, logger, commit: commit + "x").status() == 400

    too_large = submit(ann, logger.pad_end(4_194_305))
    expect too_large.status() == 413 and too_large.text_at("error") == "too_large"
    expect listed_ids(ann).size == 2
  })
}

test "submissions are listed newest first, in pages, and by project" {
  with_server(() => {
    ann = sign_up("ann")
    ids = ["pump", "fan", "pump"].map(name => id_of(submit(ann, safe_program, project: name)))
    expect ann.get("/submissions").text_at("submissions.1.id") == ids[1]
    first = ann.get("/submissions?project=pump&limit=1")
    expect first.text_at("submissions.0.id") == ids[2]
    second = ann.get("/submissions?project=pump&from={first.text_at("next")}")
    expect second.int_at("submissions.size") == 1 and second.text_at("submissions.0.id") == ids[0]
  })
}

test "a page of the list has 50 submissions, unless it asks for 1 to 200" {
  with_server(() => {
    ann = sign_up("ann")
    ids = List.filled_by(51, _ => id_of(submit(ann, logger))).reversed()
    first = ann.get("/submissions")
    expect ids_in(first) == ids[..50]
    last = ann.get("/submissions?from={first.text_at("next")}")
    expect ids_in(last) == ids[50..] and last.json_at("next") == "null"

    expect ids_in(ann.get("/submissions?limit=200")) == ids
    for limit in [0, 201] { expect ann.get("/submissions?limit={limit}").status() == 400 }
  })
}

// This runs many times, each with a different fault: a crash, a power loss, a full disk or a failed
// sync.
test "whatever fails, an acknowledged submission is kept and a retry doesn't save it twice" {
  with_server(() => {
    ann = sign_up("ann")
    replies = simulate(() => tasks.map_index(3, i => submit(ann, sharing(["log"]), commit: "c{i}")))
    for reply in replies {
      if reply.end is :status(201) {
        expect ann.get("/submissions/{id_of(reply)}").body == reply.body
        expect ann.get("/submissions/{id_of(reply)}/reports").int_at("reports.size") == 1
      }
    }

    retries = tasks.map_index(3, i => submit(ann, sharing(["log"]), commit: "c{i}"))
    for i, retry in retries {
      if replies[i].end is :status(201) {
        expect gives_back(retry, replies[i])
      } else {
        expect retry.status() is 200 | 201  // Only the reply may have been lost.
      }
    }

    expect listed_ids(ann).size == 3
  })
}
