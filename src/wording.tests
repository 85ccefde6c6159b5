test "a time is never rounded up" { expect seconds(1s + 999us) == "1.000s" }

expect listed([:turns, :first, :last]) == "taking turns, favoring the first and favoring the last"
