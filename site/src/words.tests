expect money(4500_00, :dollar) == "$4,500"
expect money(1234_05, :euro) == "€1,234.05"
expect money(0, :pound) == "£0"

expect headline(0, 0) == "Nobody has joined yet"
expect headline(0, 5) == "Everyone has an outing to join"
expect headline(1, 5) == "1 of 5 members has nothing to join"
expect headline(2, 5) == "2 of 5 members have nothing to join"
