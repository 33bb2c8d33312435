// Builds, reports, and the pairs that they leave tested.
import server/scenarios
import ../main { with_server }
import ./cast { Cast, invite_three, play_first_build }
import ./helpers {
  accept, add_ta_and_wifi, catalog_json, describe, enroll, invited_by_round, is_live, leave,
  pair_count, publish, publish_for_phone, refusal, report, run_round, set_catalog, set_policy,
  stale_pairs, studio, tested_count, try_to_publish,
}

test "a build needs a higher number than the last, and can only change listed traits"
    with scenarios {
  with_server(() => {
    asha = enroll("asha", "a hi jio")
    expect asha.post("/builds", `{"number":7}`).status() == 403
    expect try_to_publish(7).status() == 204
    expect try_to_publish(7).status() == 409
    expect try_to_publish(6).status() == 409
    expect try_to_publish(10, `{"phones":["hi"]}`).status() == 400
    expect try_to_publish(10, `{"languages":["hi"]}`).status() == 204
    expect asha.get("/me").int_at("newest_build") == 10
  })
}

test "a pair is tested only once someone with a key has played" with scenarios {
  with_server(() => {
    Cast { asha, dev, .. } = invite_three()
    expect report(asha, 1) == 409 and report(dev, 1) == 409
    _ = accept(asha)
    expect report(asha, 2) == 400
    expect report(asha, 1, "could_not_play") == 204
    expect studio().get("/testers").text_at("testers.0.last_report.outcome") == "could_not_play"
    expect tested_count() == 0

    expect report(asha, 1) == 204
    expect tested_count() == 3
    leave(asha)
    expect tested_count() == 3
  })
}

test "every uncovered pair is reported, even one that nobody has" with scenarios {
  with_server(() => {
    add_ta_and_wifi()
    Cast { asha, .. } = invite_three()
    _ = enroll("esha", "c ta wifi")
    set_policy(`{"key_limit":4}`)
    expect invited_by_round() == "esha"
    _ = (accept(asha), enroll("gita", "a hi jio"))
    expect report(asha, 1) == 204
    publish_for_phone(2, "a")
    set_catalog(catalog_json(phones: "a b", languages: "hi ta", networks: "jio wifi"))

    gaps = [
      `{"phone":"a","language":"hi","is_stale":true,"volunteers":2,"testers":1,"failing":0}`,
      `{"phone":"a","language":"ta","is_stale":false,"volunteers":0,"testers":0,"failing":0}`,
      `{"phone":"b","language":"hi","is_stale":false,"volunteers":1,"testers":1,"failing":0}`,
      `{"phone":"b","language":"ta","is_stale":false,"volunteers":0,"testers":0,"failing":0}`,
      `{"phone":"a","network":"jio","is_stale":true,"volunteers":2,"testers":1,"failing":0}`,
      `{"phone":"a","network":"wifi","is_stale":false,"volunteers":0,"testers":0,"failing":0}`,
      `{"phone":"b","network":"jio","is_stale":false,"volunteers":1,"testers":1,"failing":0}`,
      `{"phone":"b","network":"wifi","is_stale":false,"volunteers":0,"testers":0,"failing":0}`,
      `{"language":"hi","network":"wifi","is_stale":false,"volunteers":0,"testers":0,"failing":0}`,
      `{"language":"ta","network":"jio","is_stale":false,"volunteers":0,"testers":0,"failing":0}`,
      `{"language":"ta","network":"wifi","is_stale":false,"volunteers":1,"testers":1,"failing":0}`,
    ]
    expect studio().get("/coverage").body
      == "\{\"pairs\":12,\"tested\":1,\"uncovered\":[{gaps.join(",")}]}"
  })
}

test "a build makes stale the pairs of each kind of trait that it names" with scenarios {
  with_server(() => {
    add_ta_and_wifi()
    Cast { dev, .. } = play_first_build()
    describe(dev, "d ta wifi")
    set_policy(`{"key_limit":4}`)
    run_round()
    _ = accept(dev)
    expect report(dev, 1) == 204
    (changes, stale) = each(
      (`{"phones":["a"]}`, "a+hi a+jio"),
      (`{"languages":["hi"]}`, "a+hi b+hi c+hi hi+jio"),
      (`{"networks":["jio"]}`, "a+jio b+jio c+jio hi+jio"),
      (`{"languages":["ta"],"networks":["jio"]}`, "d+ta a+jio b+jio c+jio hi+jio ta+wifi"),
      (`{}`, ""),
      ("null", "a+hi b+hi c+hi d+ta a+jio b+jio c+jio d+wifi hi+jio ta+wifi"),
    )

    publish(2, changes)
    expect stale_pairs() == stale
  })
}

test "a late report of an old build neither covers a pair nor uncovers it" with scenarios {
  with_server(() => {
    Cast { asha, .. } = invite_three()
    _ = accept(asha)
    publish(2)
    expect report(asha, 1) == 204 and tested_count() == 0
    expect report(asha, 2) == 204 and tested_count() == 3
    expect report(asha, 1) == 204 and tested_count() == 3
  })
}

test "a phone that returns to the catalog brings its coverage back" with scenarios {
  with_server(() => {
    key = accept(play_first_build().asha)
    set_catalog(catalog_json(phones: "b c d"))
    expect pair_count() == 7 and tested_count() == 5 and is_live(key)
    expect refusal(try_to_publish(2, `{"phones":["a"]}`)) == "400 unknown_trait"
    publish_for_phone(2, "b")
    expect tested_count() == 3

    set_catalog(catalog_json())
    expect pair_count() == 9 and tested_count() == 5 and stale_pairs() == "b+hi b+jio"
  })
}
