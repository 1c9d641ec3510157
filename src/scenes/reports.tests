// What `chains`, `activity` and `sensitivity` print.
import server/scenarios { run_command }
import ../main { complaint, output_of, with_new_machine }

// This doesn't show that the figures are right, only that nobody changes one by accident.
test "the built-in chains" with scenarios {
  with_new_machine(() => {
    expect output_of("chains") == """
      H-3=12.32y
      C-14=5700y
      Na-22=2.6018y
      Fe-55=2.744y
      Co-57=271.74d
      Co-60=1925.28d
      Ni-63=101.2y
      Ge-68=270.93d,Ga-68=67.71min
      Se-75=119.78d
      Kr-85=10.739y
      Sr-90=28.79y,Y-90=64.05h
      Mo-99=65.94h,Tc-99m=6.007h@87.6%
      Ru-106=371.8d,Rh-106=30.07s
      I-125=59.407d
      Ba-133=10.551y
      Cs-137=30.08y,Ba-137m=2.552min@94.7%
      Eu-152=13.517y
      Ir-192=73.829d
      Pb-210=22.2y,Bi-210=5.012d,Po-210=138.376d
      Po-210=138.376d
      Ra-226=1600y,Rn-222=3.8235d,Po-218=3.098min,Pb-214=26.8min,Bi-214=19.9min,Po-214=164.3us,Pb-210=22.2y,Bi-210=5.012d,Po-210=138.376d
      Am-241=432.6y

      """
  })
}

// P's half-lives are 2 days and 1 day, so after 2 days it has 800 × 1/2 of its parent, and
// 800 × 50% × 2 × (1/2 - 1/4) of its daughter.
fn with_round_numbers(scene: fn()) {
  with_new_machine(() => {
    _ = output_of("receive P X-1=2d,Y-1=1d@50% 800kBq --reference 2020-01-01 --on 2020-01-01")
    _ = output_of("receive Q Y-1=1d 400kBq --reference 2020-01-01 --on 2020-01-02")
    _ = output_of("split P P1=1 P2=3 --on 2020-01-03")
    _ = output_of("dispose P1 --on 2020-01-03")
    scene()
  })
}

test "the whole inventory's activity" with scenarios {
  with_round_numbers(() => {
    expect output_of("activity --on 2020-01-03 --unit kBq") == """
      On 2020-01-03: 3 sources held
      source       nuclide  activity (kBq)
      Q            Y-1      100
      Q            total    100
      P1           X-1      100
      P1           Y-1      50
      P1           total    150
      P2           X-1      300
      P2           Y-1      150
      P2           total    450
      all sources  Y-1      300
      all sources  X-1      400
      all sources  total    700

      """
    expect output_of("activity --on 2019-12-31") == """
      On 2019-12-31: 0 sources held
      source       nuclide  activity (Bq)
      all sources  total    0

      """
  })
}

test "a curie is reported in every unit" with scenarios {
  with_new_machine(() => {
    _ = output_of("receive S H-3 1Ci --reference 2020-01-01 --on 2020-01-01")
    figures = [
      "3.7e+10 Bq", "3.7e+07 kBq", "37000 MBq", "37 GBq", "0.037 TBq", "3.7e-05 PBq", "1e+09 nCi",
      "1000000 uCi", "1000 mCi", "1 Ci", "0.001 kCi",
    ]
    for figure in figures {
      (number, some(unit)) = figure.cut(' ') else panic("it has a unit")
      report = output_of("activity S --on 2020-01-01 --unit {unit}")
      expect report.contains("activity ({unit})") and report.ends_with(" {number}\n")
    }
  })
}

// 2⁻³³² is 1.142987e-100.
test "an activity is shown down to 1e-100 Bq" with scenarios {
  with_new_machine(() => {
    _ = output_of("receive S X-1=1d 1Bq --reference 2020-01-01 --on 2020-01-01")
    expect output_of("activity S --on 2020-11-28").ends_with(" 1.142987e-100\n")
    expect output_of("activity S --on 2020-11-29").ends_with(" 0\n")
  })
}

test "one source's activity, and why it's zero" with scenarios {
  with_round_numbers(() => {
    expect output_of("activity Q --on 2020-01-04") == """
      On 2020-01-04: Q is held
      source  nuclide  activity (Bq)
      Q       Y-1      50000
      Q       total    50000

      """
    expect output_of("activity P1 --on 2020-01-04") == """
      On 2020-01-04: P1 was disposed of on 2020-01-03
      source  nuclide  activity (Bq)
      P1      X-1      0
      P1      Y-1      0
      P1      total    0

      """
    expect output_of("activity P --on 2020-01-03").contains("P was split on 2020-01-03")
    expect output_of("activity P1 --on 2020-01-02").contains("P1 isn't held until 2020-01-03")
    expect output_of("activity Q --on 2022-01-01").ends_with("total    0\n")
    expect run_command("activity Z --on 2020-01-02") == complaint(1, "there's no source Z")
    expect run_command("activity --on 2020-01-02 --unit mBq").exit_code == 2
  })
}

// Both have P's chain, and 800 kBq of its parent on 2020-01-01, from which the daughter grows in.
test "daughters grow in from the reference date, or from the arrival if that's earlier"
    with scenarios {
  certificate = each(
    "800kBq --reference 2020-01-01 --on 2020-01-03",
    "400kBq --reference 2020-01-03 --on 2020-01-01",
  )
  with_new_machine(() => {
    _ = output_of("receive R X-1=2d,Y-1=1d@50% {certificate}")
    expect output_of("activity R --on 2020-01-03 --unit kBq") == """
      On 2020-01-03: R is held
      source  nuclide  activity (kBq)
      R       X-1      400
      R       Y-1      200
      R       total    600

      """
  })
}

// The expected values come from differentiating the two-member formula.
test "the sensitivity of every activity in the inventory" with scenarios {
  with_round_numbers(() => {
    expect output_of("sensitivity --on 2020-01-03 --unit kBq") == """
      On 2020-01-03: 3 sources held
      source       nuclide  activity (kBq)  half-life  sensitivity (% per %)
      Q            Y-1      100             Y-1=1d     +1.386294
      Q            total    100             Y-1=1d     +1.386294
      P1           X-1      100             X-1=2d     +0.693147
      P1           Y-1      50              X-1=2d     +0.386294
      P1           Y-1      50              Y-1=1d     -0.386294
      P1           total    150             X-1=2d     +0.590863
      P1           total    150             Y-1=1d     -0.128765
      P2           X-1      300             X-1=2d     +0.693147
      P2           Y-1      150             X-1=2d     +0.386294
      P2           Y-1      150             Y-1=1d     -0.386294
      P2           total    450             X-1=2d     +0.590863
      P2           total    450             Y-1=1d     -0.128765
      all sources  Y-1      300             Y-1=1d     +0.204569
      all sources  Y-1      300             X-1=2d     +0.257530
      all sources  X-1      400             X-1=2d     +0.693147
      all sources  total    700             Y-1=1d     +0.087672
      all sources  total    700             X-1=2d     +0.506454

      """
  })
}

test "no activity has no sensitivity, and a certified one doesn't depend on a half-life"
    with scenarios {
  with_round_numbers(() => {
    expect output_of("sensitivity P --on 2020-01-01") == """
      On 2020-01-01: P is held
      source  nuclide  activity (Bq)  half-life  sensitivity (% per %)
      P       X-1      800000         X-1=2d      0.000000
      P       Y-1      0              -          -
      P       total    800000         X-1=2d      0.000000
      P       total    800000         Y-1=1d      0.000000

      """
  })
}

// Runs a scene on a ledger whose source G1 arrived three days before its reference date.
fn with_early_generator(scene: fn()) {
  with_new_machine(() => {
    chain = "Mo-99=66h,Tc-99m=6h@87.6%"
    expect output_of("receive G1 {chain} 2Ci --reference 2020-01-08 --on 2020-01-05")
      == "2020-01-05 received G1: {chain}, 74000000000Bq on 2020-01-08\n"
    scene()
  })
}

test "before the reference date, a longer half-life means less activity" with scenarios {
  with_early_generator(() => {
    expect output_of("sensitivity G1 --on 2020-01-06 --unit Ci") == """
      On 2020-01-06: G1 is held
      source  nuclide  activity (Ci)  half-life  sensitivity (% per %)
      G1      Mo-99    3.311013       Mo-99=66h  -0.504107
      G1      Tc-99m   2.933924       Mo-99=66h  -0.582065
      G1      Tc-99m   2.933924       Tc-99m=6h  -0.142460
      G1      total    6.244937       Mo-99=66h  -0.540732
      G1      total    6.244937       Tc-99m=6h  -0.066929

      """
  })
}

test "a source that arrived early has just its certified activity on the reference date"
    with scenarios {
  with_early_generator(() => {
    has = "G1 has 74000000000Bq of its parent nuclide on 2020-01-08"
    expect run_command("split G1 a=2Ci b=rest --on 2020-01-08")
      == complaint(1, "{has}, and the parts have to come to less")
  })
}

test "a source counts on the day of its disposal, and then has nothing and can't be split"
    with scenarios {
  with_early_generator(() => {
    expect output_of("dispose G1 --on 2020-01-10") == "2020-01-10 disposed of G1\n"
    expect output_of("activity --on 2020-01-10 --unit mCi") == """
      On 2020-01-10: 1 source held
      source       nuclide  activity (mCi)
      G1           Mo-99    1208.089
      G1           Tc-99m   1164.111
      G1           total    2372.201
      all sources  Mo-99    1208.089
      all sources  Tc-99m   1164.111
      all sources  total    2372.201

      """
    expect output_of("activity G1 --on 2020-01-11") == """
      On 2020-01-11: G1 was disposed of on 2020-01-10
      source  nuclide  activity (Bq)
      G1      Mo-99    0
      G1      Tc-99m   0
      G1      total    0

      """
    expect run_command("split G1 a=1 b=1 --on 2020-01-09")
      == complaint(1, "G1 was disposed of on 2020-01-10")
  })
}
