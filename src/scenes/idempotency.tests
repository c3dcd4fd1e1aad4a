// The `idempotency-key` header, which makes no difference to a submission, but does to other
// writes.
import server/scenarios
import ../main { with_server }
import ./clients { accept, sign_up, submit, with_idempotency_key }
import ./programs { counter }
import ./replies { gives_back, id_of, is_saved, passed, race_counts }

with scenarios

test "a build that repeats its idempotency key fails once its race is no longer accepted" {
  with_server(() => {
    ann = sign_up("ann")
    expect accept(ann, submit(ann, counter(), commit: "c0")).status() == 200
    retrying = with_idempotency_key(ann, "c1")
    first = submit(retrying, counter(), commit: "c1")
    expect is_saved(first) and passed(first)
    expect gives_back(submit(retrying, counter(), commit: "c1"), first)

    expect ann.delete("/baselines/pump").status() == 204
    if each(false, true) {
      expect ann.delete("/submissions/{id_of(first)}").status() == 204
    }

    again = submit(retrying, counter(), commit: "c1")
    expect is_saved(again) and id_of(again) != id_of(first)
    expect race_counts(again) == (1, 1) and not passed(again)
  })
}

test "a build that repeats its idempotency key passes once it's accepted, and may send anything" {
  with_server(() => {
    ann = sign_up("ann")
    retrying = with_idempotency_key(ann, "c1")
    failed = submit(retrying, counter(), commit: "c1")
    expect is_saved(failed) and not passed(failed) and accept(ann, failed).status() == 200
    again = submit(retrying, counter(), commit: "c1")
    expect is_saved(again) and id_of(again) != id_of(failed) and passed(again)

    fixed = submit(retrying, counter(timer: "mask call tick unmask"), commit: "c1")
    expect is_saved(fixed) and race_counts(fixed) == (0, 0)
    uncommitted = with_idempotency_key(ann, "k")
    (one, other) = (submit(uncommitted, counter()), submit(uncommitted, counter()))
    expect is_saved(one) and is_saved(other) and id_of(one) != id_of(other)
  })
}

test "no idempotency key gets a submission refused, even an odd one or another route's" {
  key = each("", "two words", "é", "k".repeat(5_000), "taken")
  with_server(() => {
    ann = sign_up("ann")
    baseline = submit(ann, counter(), commit: "c0")
    expect accept(with_idempotency_key(ann, "taken"), baseline).status() == 200
    first = submit(with_idempotency_key(ann, key), counter(), commit: "c1")
    expect is_saved(first) and passed(first)
    expect gives_back(submit(with_idempotency_key(ann, key), counter(), commit: "c1"), first)
  })
}

test "the other routes don't do a write again for the same idempotency key" {
  with_server(() => {
    ann = sign_up("ann")
    first = submit(ann, counter(), commit: "c1")
    expect accept(with_idempotency_key(ann, "1"), first).status() == 200
    for _ in 0..2 {
      expect with_idempotency_key(ann, "2").delete("/baselines/pump").status() == 204
    }

    expect accept(with_idempotency_key(ann, "1"), first).status() == 200
    expect ann.get("/baselines/pump").status() == 404

    path = "/submissions/{id_of(first)}"
    expect with_idempotency_key(ann, "1").delete(path).text_at("error") == "key_reused"
    for _ in 0..2 {
      expect with_idempotency_key(ann, "3").delete(path).status() == 204
    }
  })
}
