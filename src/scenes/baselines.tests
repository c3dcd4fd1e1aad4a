// How a project's baseline decides whether a build passes.
import tasks
import server/scenarios { kill, start }
import ../main { with_server }
import ./clients { accept, new_script, races_of, sign_up, submit }
import ./programs { counter, logger, safe_program, sharing }
import ./replies { id_of, is_saved, passed, race_counts, reported_in }

with scenarios

test "a build with a new report keeps failing until it's accepted" {
  with_server(() => {
    ann = sign_up("ann")
    script = new_script(ann)
    expect passed(submit(script, safe_program))
    first = submit(script, sharing(["log"]))
    expect not passed(first) and first.json_at("baseline") == "null"
    expect not passed(submit(script, sharing(["log"])))

    expect accept(script, first).status() == 200
    expect ann.get("/baselines/pump").text_at("submission") == id_of(first)
    moved = submit(script, "# Every line has moved.\n" + sharing(["log"]))
    expect passed(moved) and moved.text_at("baseline") == id_of(first)

    // One report is fixed and another appears, so their number is the same.
    swapped = submit(script, sharing(["send"]))
    expect not passed(swapped) and swapped.int_at("new_report_count") == 1

    added = id_of(submit(script, sharing(["log", "send"])))
    new = script.get("/submissions/{added}/reports?only_new=true")
    expect new.int_at("reports.size") == 1 and new.text_at("reports.0.function") == "send"
    expect script.get("/submissions/{added}/reports").json_at("reports.0.is_new") == "false"

    // A verdict isn't changed afterward.
    expect not passed(ann.get("/submissions/{id_of(first)}"))

    expect ann.delete("/baselines/pump").status() == 204
    expect ann.get("/baselines/pump").status() == 404
    expect not passed(submit(script, sharing(["log"])))
  })
}

test "a build with a new race keeps failing until it's fixed or accepted" {
  with_server(() => {
    ann = sign_up("ann")
    first = submit(ann, counter())
    expect first.int_at("report_count") == 0 and race_counts(first) == (1, 1) and not passed(first)
    expect not passed(submit(ann, counter()))
    fixed = submit(ann, counter(timer: "mask call tick unmask"))
    expect race_counts(fixed) == (0, 0) and passed(fixed)

    expect accept(ann, first).status() == 200
    moved = submit(ann, "\n" + counter())
    expect race_counts(moved) == (1, 0) and passed(moved)
    expect races_of(ann, moved).json_at("races.0.is_new") == "false"

    source = counter(timer: "call tick write count")
    added = submit(ann, source)
    expect race_counts(added) == (2, 1) and not passed(added)
    kill()
    start([])
    again = submit(ann, source)
    expect race_counts(again) == (2, 1) and not passed(again)
    expect ann.get("/submissions").json_at("submissions.1") == added.body

    new = races_of(ann, added, "?only_new=true")
    expect new.int_at("races.size") == 1 and new.text_at("races.0.preempted.inside") == "timer"
    expect new.text_at("races.0.preempted.access") == "write"
    expect races_of(ann, added, "?from=1").text_at("races.0.preempted.inside") == "tick"
  })
}

test "an accepted report stays accepted when another handler joins it" {
  with_server(() => {
    ann = sign_up("ann")
    expect accept(ann, submit(ann, logger)).status() == 200
    joined = submit(ann, logger + "\nhandler dma priority 3 \{ call put }")
    expect is_saved(joined) and passed(joined)
    expect joined.int_at("report_count") == 2 and joined.int_at("new_report_count") == 0

    page = ann.get("/submissions/{id_of(joined)}/reports")
    expect reported_in(page) == ["log", "put"] and page.json_at("reports.1.is_new") == "false"
    expect page.text_at("reports.1.preempting.handler") == "dma"
  })
}

test "a baseline belongs to one project of one member" {
  with_server(() => {
    (ann, bo) = (sign_up("ann"), sign_up("bo"))
    pump = submit(ann, sharing(["log"]))
    expect accept(ann, pump).status() == 200
    fan = submit(ann, sharing(["log"]), project: "fan")
    expect not passed(fan) and accept(ann, fan).status() == 409
    expect accept(bo, pump).status() == 404 and not passed(submit(bo, sharing(["log"])))
  })
}

test "a submission can be deleted, unless it's a baseline" {
  with_server(() => {
    ann = sign_up("ann")
    first = submit(ann, sharing(["log"]))
    path = "/submissions/{id_of(first)}"
    expect accept(ann, first).status() == 200
    expect ann.delete(path).status() == 409

    expect accept(ann, submit(ann, safe_program)).status() == 200
    expect ann.delete(path).status() == 204
    expect ann.get(path).status() == 404 and ann.get("{path}/reports").status() == 404
  })
}

test "a submission that races with a new baseline is judged by the one that it names" {
  source = each(sharing(["log"]), counter())
  with_server(() => {
    ann = sign_up("ann")
    first = submit(ann, source)
    replies = simulate(only: [], () => {
      tasks.map_index(3, i => if i == 1 { accept(ann, first) } else { submit(ann, source) })
    })

    for reply in [replies[0], replies[2]] {
      expect passed(reply) == (reply.json_at("baseline") != "null")
    }
  })
}

test "when one request deletes a submission and another accepts it, only one succeeds" {
  with_server(() => {
    ann = sign_up("ann")
    first = submit(ann, sharing(["log"]))
    statuses = simulate(only: [], () => tasks.map_index(2, i => {
      if i == 0 {
        ann.delete("/submissions/{id_of(first)}").status()
      } else {
        accept(ann, first).status()
      }
    }))

    expect statuses == [204, 404] or statuses == [409, 200]
    expect passed(submit(ann, sharing(["log"]))) == (statuses[1] == 200)
  })
}
