import keys { FakeKeys }
import server/scenarios
import ./plant { february, refusal, with_plant }

with scenarios, Keys, KeyChecks = plant.fake_keys()

test "no record is dated in the future, or before its mold was tracked" {
  with_plant(floor => {
    expect floor.block(1, february(5)).status() == 201
    for (time, code) in [
      ("9999-12-31T23:59:59Z", "in_the_future"),
      ("2027-01-31T23:59:59Z", "before_tracking"),
    ] {
      replies = [
        floor.run(1, 3, time),
        floor.block(2, time),
        floor.block(2, february(5), time),
        floor.unblock(1, time),
        floor.maintain(time),
        floor.release(1, time),
      ]

      expect replies.all(reply => refusal(reply) == "422 {code}")
    }
  })
}
