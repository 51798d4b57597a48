// How a run's method and rounding give its amount, concentration, mass and purity.
import server/scenarios
import ../main { with_server }
import ./client { expect_saved, has_no_amount, post_run, results_of, sign_up, volumes_of }
import ./exports { acetic_export, acetic_method, phosphoric_export, phosphoric_method }

with scenarios

test "a method gives the amount, concentration, mass and purity, and its blank moves no endpoint" {
  with_server(() => {
    run = post_run(sign_up("ann"), acetic_export, method: acetic_method)
    expect results_of(run) == "2.018749000 0.080749960 121.229915 101.0249 null"
    expect run.json_at("endpoints")
      == `[{"volume_ml":20.237490,"half_volume_ml":10.118745,"half_ph":4.7695,"titrant_mmol":2.023749000}]`
    expect run.json_at("method")
      == `{"expected":null,"endpoint":1,"ratio":1.000000,"blank":0.050000,"sample_volume":25.000000,"molar_mass":60.052000,"sample_mass":0.120000,"decimals":6}`
  })
}

test "the amount comes from the chosen endpoint and the ratio, which leave the endpoints alone" {
  with_server(() => {
    ann = sign_up("ann")
    by_default = post_run(ann, phosphoric_export)
    expect results_of(by_default) == "1.013153500 null null null null"

    run = post_run(ann, phosphoric_export, method: phosphoric_method)
    expect results_of(run) == "1.013003400 null 99.268255 84.9899 null"
    expect run.text_at("method.endpoint") == "last"
    expect volumes_of(run) == ["10.131535", "20.260068"]
    expect run.json_at("endpoints") == by_default.json_at("endpoints")
  })
}

test "a run with too few endpoints is saved with those that it has, and no amount" {
  with_server(() => {
    ann = sign_up("ann")
    for method in ["expected=3", "endpoint=3", "expected=3 {acetic_method}"] {
      run = post_run(ann, phosphoric_export, method: method)
      expect has_no_amount(run, "too_few_endpoints")
      expect volumes_of(run) == ["10.131535", "20.260068"]
      expect_saved(ann, run, phosphoric_export)
    }

    // This blank is too large as well.
    run = post_run(
      ann,
      phosphoric_export,
      spacing: "15",
      method: "expected=2 endpoint=last blank=30",
    )
    expect has_no_amount(run, "too_few_endpoints")
    expect volumes_of(run) == ["10.131535"] and run.int_at("endpoints_found") == 1
  })
}

test "a blank that takes all of the endpoint's volume leaves no amount" {
  with_server(() => {
    ann = sign_up("ann")
    for method in ["blank=20.23749", acetic_method.replace("0.05 ", "30 ")] {
      run = post_run(ann, acetic_export, method: method)
      expect has_no_amount(run, "blank_too_large") and volumes_of(run) == ["20.237490"]
    }

    least = post_run(ann, acetic_export, method: "blank=20.237489 ratio=40 molar_mass=10000")
    expect results_of(least) == "0.000000003 null 0.000025 null null"
  })
}

test "the results are worked out from the rounded endpoint" {
  with_server(() => {
    run = post_run(sign_up("ann"), acetic_export, method: "decimals=2 {acetic_method}")
    expect run.json_at("endpoints")
      == `[{"volume_ml":20.240000,"half_volume_ml":10.120000,"half_ph":4.7696,"titrant_mmol":2.024000000}]`
    expect results_of(run) == "2.019000000 0.080760000 121.244988 101.0375 null"
    expect run.int_at("method.decimals") == 2
  })
}

test "a later endpoint is measured from the rounded one before it" {
  with_server(() => {
    run = post_run(sign_up("ann"), phosphoric_export, method: "decimals=3 endpoint=last ratio=2")
    expect run.json_at("endpoints.0")
      == `{"volume_ml":10.132000,"half_volume_ml":5.066000,"half_ph":2.4751,"titrant_mmol":1.013200000}`
    expect run.json_at("endpoints.1")
      == `{"volume_ml":20.260000,"half_volume_ml":15.196000,"half_ph":7.1985,"titrant_mmol":1.012800000}`
    expect run.json_at("analyte_mmol") == "1.013000000"
  })
}

test "five decimals round a half up, and six, the default, change nothing" {
  with_server(() => {
    ann = sign_up("ann")
    five = post_run(ann, phosphoric_export, method: "decimals=5")
    expect volumes_of(five) == ["10.131540", "20.260070"]
    expect five.json_at("analyte_mmol") == "1.013154000"
    for method in ["decimals=6", "decimals=", ""] {
      run = post_run(ann, phosphoric_export, method: method)
      expect volumes_of(run) == ["10.131535", "20.260068"]
      expect run.json_at("analyte_mmol") == "1.013153500" and run.int_at("method.decimals") == 6
    }
  })
}

test "the blank isn't rounded, and is measured against the rounded endpoint" {
  with_server(() => {
    ann = sign_up("ann")
    run = post_run(ann, acetic_export, method: "decimals=1 blank=20.2")
    expect has_no_amount(run, "blank_too_large") and volumes_of(run) == ["20.200000"]
    expect post_run(ann, acetic_export, method: "decimals=2 blank=20.238").json_at("analyte_mmol")
      == "0.000200000"
  })
}

test "rounding that would break the spacing loses no endpoint, so the amount is still the first's" {
  with_server(() => {
    // At two places, these would be 10.13 mL apart, and at three, 10.128 mL.
    ann = sign_up("ann")
    expect volumes_of(post_run(ann, phosphoric_export, spacing: "10.1285", method: "decimals=2"))
      == ["10.130000", "20.260000"]
    run = post_run(ann, phosphoric_export, spacing: "10.1285", method: "decimals=3")
    expect volumes_of(run) == ["10.131500", "20.260100"] and run.int_at("method.decimals") == 3
    expect run.json_at("analyte_mmol") == "1.013150000"
  })
}
