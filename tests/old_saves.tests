// Checks that saves from earlier versions still read. They're numbered from the oldest, and named
// for what came next. Each `_json` and its `_base64` are the same bandit.
import bandit { Bandit, Option }
import codec
import json
import ./shared/helpers { read_each }
import ./shared/offers { only }

fn read_old(as_json: Str, as_base64: Str) -> Bandit {
  read_each(as_json, codec.from_base64(as_base64) else panic("it's base64"))
}

// This was written before the readers checked that numbers are finite.
const v1_before_checks_json =
  `{"settings":{"situation_size":1,"option_size":1,"regularization":1,"optimism":1,`
    + `"exploration":"1/20"},"log":[{"id":0,"situation":[0.5],"options":[{"name":"a",`
    + `"features":[1]},{"name":"b","features":[-0.5]}],"lottery":{"tickets":[39,1],"total":40},`
    + `"chosen":0,"reward":2},{"id":1,"situation":[-2],"options":[{"name":"a","features":[1]},`
    + `{"name":"b","features":[-0.5]}],"lottery":{"tickets":[39,1],"total":40},"chosen":0}],`
    + `"next_id":2,"removed_rewards":0,"model":{"situation_size":1,"option_size":1,`
    + `"observations":1,"weights":[0.5714285714285714,0.2857142857142857,0.5714285714285714,`
    + `0.2857142857142857],"root":[[0.7071067811865475],[-0.2357022603955158,`
    + `0.9428090415820635],[-0.3698001308168194,-0.1849000654084097,0.8320502943378437],`
    + `[-0.14824986333222026,-0.07412493166611013,-0.14824986333222026,0.9636241116594315]]},`
    + `"rng":[1008733316382633260,18125124148271158730,3007645610561007666,`
    + `1914076553485535963]}`

test "a save from the first version still reads, and goes on learning" {
  var player = json.decode<Bandit>(v1_before_checks_json)
  expect json.encode(player) == v1_before_checks_json

  // One reward of 2, for terms whose squares add up to 2.5.
  estimate = player.estimates([0.5], player.log[0].options)[0]
  expect estimate.expected.is_near(2.0 * 2.5 / 3.5, 1e-15)
  expect player.report(0, 1.0) fails :already_reported
  expect player.report(1, 1.0) succeeds
}

// There were no ranges either. Decisions 0 and 1 were removed, 2 has its reward, and 3 is waiting.
const v2_before_skips_json =
  `{"settings":{"situation_size":0,"option_size":1,"regularization":1,"optimism":1,`
    + `"exploration":"1/20"},"log":[{"id":2,"situation":[],"options":[{"name":"a",`
    + `"features":[1]}],"lottery":{"tickets":[20],"total":20},"chosen":0,"reward":5},{"id":3,`
    + `"situation":[],"options":[{"name":"a","features":[1]}],"lottery":{"tickets":[20],`
    + `"total":20},"chosen":0}],"next_id":4,"removed_rewards":1,"model":{"situation_size":0,`
    + `"option_size":1,"observations":2,"weights":[1.1999999999999997,1.2000000000000002],`
    + `"root":[[0.5773502691896258],[-0.5163977794943222,0.7745966692414834]]},`
    + `"rng":[17928649692400055157,15541052589837281271,2948846242091380515,6929072272838546467]}`

const v2_before_skips_base64 =
  "hqINDhMLPABu0dYp5WQfdfPruedbz/gf92fqjP3orNcfIy8alQho7CgfI9SMNYUCKWCFvRd+SaNPAMQT+AHiAAAA"
    + "AAAA8D9EMS8yMADiAAAAAAAA8D8EogZCLyxL2F0re42D8+fiAAAAAAAAFEAAAvEAoQLfMEncQWHxAQAAAAAAAPA/"
    + "gm0PLZZBFBTgAAPxAKEC3zBJ3EFh8QEAAAAAAADwP4JtDy2WQRQUhb0XuC4nQY1oAMQBYvEBHTOQRad54j/xAtr2"
    + "1KJUhuC/SHI/9H7J6D/xAjIzMzMzM/M/NDMzMzMz8z8CAAE="

test "a save from before skips still knows which decisions were removed, and takes any reward" {
  var player = read_old(v2_before_skips_json, v2_before_skips_base64)
  expect player.report(each(0, 1), 1.0) fails :removed
  expect player.report(2, 1.0) fails :already_reported
  expect player.report(4, 1.0) fails :unknown_decision
  expect player.report(3, -1000.0) succeeds
  expect player.choose([], [Option { name: "a", features: [1.0] }]).id == 4
}

// It has two rewards of 6, and decision 2 is waiting.
const v3_before_fades_json =
  `{"settings":{"situation_size":0,"option_size":0,"regularization":1,"optimism":1,`
    + `"exploration":"1/20"},"log":[{"id":0,"situation":[],"options":[{"name":"a","features":[]}],`
    + `"lottery":{"tickets":[20],"total":20},"chosen":0,"reward":6},{"id":1,"situation":[],`
    + `"options":[{"name":"a","features":[]}],"lottery":{"tickets":[20],"total":20},"chosen":0,`
    + `"reward":6},{"id":2,"situation":[],"options":[{"name":"a","features":[]}],`
    + `"lottery":{"tickets":[20],"total":20},"chosen":0}],"next_id":3,"removed_rewards":0,`
    + `"model":{"situation_size":0,"option_size":0,"observations":2,"weights":[4],`
    + `"root":[[0.5773502691896258]]},"rng":[17070603571435729469,16126141519044823252,`
    + `16465599188093295902,14691371056149776796]}`

const v3_before_fades_base64 =
  "h6INDhPJKws8AG7R1inlZB898vAYgffm7B/USFiIRZDL3x8e3UIcOY+B5B+cSUMpIzziy4a9F35Jo0/EXADEE/gA"
    + "4gAAAAAAAPA/RDEvMjDgAOIAAAAAAADwPwADowZCLyxL2F0re42D8+fiAAAAAAAAGEAAAPEAoQLfMEncQWHxAIJt"
    + "Dy2WQRQU4gAAAAAAABhAAAHxAKEC3zBJ3EFh8QCCbQ8tlkEUFOAAAvEAoQLfMEncQWHxAIJtDy2WQRQUhb0XuC4n"
    + "QY1oAMQAYfEBHTOQRad54j/xAQAAAAAAABBAAgAA"

test "a save from before there were fades reads as never faded, and can be faded" {
  var player = read_old(v3_before_fades_json, v3_before_fades_base64)
  player.fade(1.0)
  expect json.encode(player) == v3_before_fades_json
  expect player.fresh_rewards() == 2.0 and player.freshness(2) == 1.0

  player.fade(0.5)
  player.report(2, 6.0)
  expect player.estimates([], player.log[0].options)[0].expected.is_near(3.6, 1e-12)
  expect player.fresh_rewards() == 1.5
}

// The limit on features was higher. It has one decision waiting, in the situation 1e8.
const v4_before_lower_limit_json =
  `{"settings":{"situation_size":1,"option_size":0,"regularization":1,"optimism":1,`
    + `"exploration":"1/20"},"log":[{"id":0,"situation":[100000000],"options":[{"name":"a",`
    + `"features":[]}],"lottery":{"tickets":[20],"total":20},"chosen":0}],"next_id":1,`
    + `"removed_rewards":0,"model":{"situation_size":1,"option_size":0,"observations":0,`
    + `"weights":[0,0],"root":[[1],[0,1]]},"rng":[6782463769496680877,15524473765000832504,`
    + `8276283643026868639,9560466793901207929]}`

const v4_before_lower_limit_base64 =
  "iaINDhPJKws8AG4dkoHG0dYp5WQfrXnOAt0mIF4f+OW+F6MCctcfnwn+qh9E23IfeTFmQeWZrYSGvRd+SaNPxFwA"
    + "xBP4AOIAAAAAAADwP0QxLzIw4AHiAAAAAAAA8D8AAaEGQi8sS9hdK3uNg/Pn4AAA8QEAAAAAhNeXQaEC3zBJ3EFh"
    + "8QCCbQ8tlkEUFOBghb0XuC4nQY1oAMQAYvEBAAAAAAAA8D/xAgAAAAAAAAAAAAAAAAAA8D/xAgAAAAAAAAAAAAAA"
    + "AAAAAAAAAQA="

test "a save with a feature that's over the limit still reads, learns and scores" {
  var player = read_old(v4_before_lower_limit_json, v4_before_lower_limit_base64)
  expect player.report(0, 1.0) succeeds
  expect bandit.score(player.log, (_, _) => "a").mean == 1.0
  expect player.choose([1e8], [only]) fails :too_large
  expect player.choose([1.0], [only]).id == 1
}

test "a waiting decision that's over the limit can be a miss, and can be faded away" {
  var player = read_old(v4_before_lower_limit_json, v4_before_lower_limit_base64)
  expect player.report_misses(1) == 1 and player.decision(0)?.reward == 0.0
  estimate = player.estimates([1.0], [only])[0]
  expect estimate.expected == 0.0 and estimate.uncertainty.is_near(1.0, 1e-6)

  player.fade(0.0)
  expect player.estimates([1.0], [only])[0].uncertainty.is_near(1.414214, 1e-6)
}
