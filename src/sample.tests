const one_volt: Range = Range { reach: 1_000_000, center: 500_000 }

expect one_volt.digitize(1_500_000) == :volts(1_500_000)
expect one_volt.digitize(1_500_001) == :over
expect one_volt.digitize(-500_000) == :volts(-500_000)
expect one_volt.digitize(-500_001) == :under
expect one_volt.digitize(-1499) == :volts(-1000)
expect one_volt.digitize(-1501) == :volts(-2000)
