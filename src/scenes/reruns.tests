// When a build that's run again gets its earlier submission back.
import tasks
import server/scenarios { kill, start, wait }
import ../main { with_server }
import ./clients { accept, listed_ids, new_script, sign_up, submit }
import ./programs { counter, racing, sharing }
import ./replies { gives_back, id_of, is_saved, passed }

with scenarios

test "a rerun gets the earlier submission back, with any key and after a restart" {
  with_server(() => {
    ann = sign_up("ann")
    script = new_script(ann)
    first = submit(script, counter(), commit: "c1")
    expect is_saved(first) and first.int_at("new_race_count") == 1 and not passed(first)

    wait(1m)
    expect gives_back(submit(script, counter(), commit: "c1"), first)
    expect gives_back(submit(new_script(ann), counter(), commit: "c1"), first)
    kill()
    start([])
    expect gives_back(submit(ann, counter(), commit: "c1"), first)
    expect listed_ids(ann) == [id_of(first)]
  })
}

test "another commit, project or member isn't a rerun, and a rerun keeps its place in the list" {
  with_server(() => {
    ann = sign_up("ann")
    (first, second) = (submit(ann, counter(), commit: "c1"), submit(ann, counter(), commit: "c2"))
    expect is_saved(first)
      and is_saved(second)
      and gives_back(submit(ann, counter(), commit: "c1"), first)
    expect listed_ids(ann) == [id_of(second), id_of(first)]
    expect is_saved(submit(ann, counter(), commit: "c1", project: "valve"))
    expect is_saved(submit(sign_up("bo"), counter(), commit: "c1"))
  })
}

test "another program isn't a rerun, even if only a comment differs" {
  (one, other) =
    each((counter(), counter() + "\n# again"), (counter() + "\n# one", counter() + "\n# two"))

  with_server(() => {
    ann = sign_up("ann")
    (first, second) = (submit(ann, one, commit: "c1"), submit(ann, other, commit: "c1"))
    expect is_saved(first) and is_saved(second)
    expect gives_back(submit(ann, one, commit: "c1"), first)
      and gives_back(submit(ann, other, commit: "c1"), second)
  })
}

test "a submission with no commit is never a rerun" {
  with_server(() => {
    ann = sign_up("ann")
    replies = [
      submit(ann, counter()),
      submit(ann, counter()),
      submit(ann, counter(), commit: ""),
      submit(ann, counter(), commit: ""),
    ]
    expect replies.all(is_saved) and listed_ids(ann) == replies.map(id_of).reversed()
  })
}

test "a deleted submission isn't given back" {
  with_server(() => {
    ann = sign_up("ann")
    first = submit(ann, counter(), commit: "c1")
    expect is_saved(first) and ann.delete("/submissions/{id_of(first)}").status() == 204
    again = submit(ann, counter(), commit: "c1")
    expect is_saved(again) and id_of(again) != id_of(first)
  })
}

// test/run.stet fills the other quota, of 1 GiB.
test "a rerun gets its submission back when the quota is full" {
  set_time_limit(5m)
  with_server(() => {
    ann = sign_up("ann")
    first = submit(ann, counter(), commit: "c1")
    for _ in 1..10_000 { expect is_saved(submit(ann, counter())) }
    expect gives_back(submit(ann, counter(), commit: "c1"), first)
    expect submit(ann, counter(), commit: "c2").status() == 409
  })
}

test "a rerun passes once it's accepted, and fails again once it no longer is" {
  source = each(sharing(["log"]), counter())
  with_server(() => {
    ann = sign_up("ann")
    failed = submit(ann, source, commit: "c1")
    expect accept(ann, failed).status() == 200
    accepted = submit(ann, source, commit: "c1")
    expect is_saved(accepted) and passed(accepted)
    expect gives_back(submit(ann, source, commit: "c1"), accepted)
    expect passed(submit(ann, source, commit: "c2"))

    expect ann.delete("/baselines/pump").status() == 204
    expect gives_back(submit(ann, source, commit: "c1"), failed)
    again = submit(ann, source, commit: "c2")
    expect is_saved(again) and not passed(again)
  })
}

test "after the baseline has moved, a rerun is saved only if other reports or races are new" {
  (both, one, other) = each(
    (sharing(["log", "send"]), sharing(["log"]), sharing(["send"])),
    (racing(["head", "tail"]), racing(["head"]), racing(["tail"])),
  )

  with_server(() => {
    ann = sign_up("ann")
    expect accept(ann, submit(ann, one)).status() == 200
    first = submit(ann, both, commit: "c1")
    expect accept(ann, submit(ann, one)).status() == 200
    expect gives_back(submit(ann, both, commit: "c1"), first)
    expect accept(ann, submit(ann, other)).status() == 200
    expect is_saved(submit(ann, both, commit: "c1"))
  })
}

test "when identical submissions arrive at once, one is saved and the others get it back" {
  with_server(() => {
    ann = sign_up("ann")
    replies =
      simulate(only: [], () => tasks.map_index(8, _ => submit(ann, counter(), commit: "c1")))
    saved = replies.filter(is_saved)
    expect saved.size == 1 and replies.count(reply => gives_back(reply, saved[0])) == 7
    expect listed_ids(ann) == [id_of(saved[0])]
  })
}

test "a rerun that races with a deletion gets the submission back, or is saved anew" {
  with_server(() => {
    ann = sign_up("ann")
    first = submit(ann, counter(), commit: "c1")
    replies = simulate(only: [], () => tasks.map_index(2, i => {
      if i == 0 {
        ann.delete("/submissions/{id_of(first)}")
      } else {
        submit(ann, counter(), commit: "c1")
      }
    }))

    expect replies[0].status() == 204
    if is_saved(replies[1]) {
      expect listed_ids(ann) == [id_of(replies[1])]
    } else {
      expect gives_back(replies[1], first) and listed_ids(ann).is_empty()
    }
  })
}

test "whatever fails, a rerun is saved once, and what it gets back is kept" {
  with_server(() => {
    ann = sign_up("ann")
    replies = simulate(() => tasks.map_index(3, _ => submit(ann, counter(), commit: "c1")))
    last = submit(ann, counter(), commit: "c1")
    expect listed_ids(ann) == [id_of(last)]
    for reply in replies {
      if reply.end is :status(200 | 201) { expect gives_back(last, reply) }
    }
  })
}
