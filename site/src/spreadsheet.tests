import ./reading { read_lists }

test "rows are gathered by member, whatever the separator and the order of the columns" {
  rows = """
    Code|Name|Item|Address|Wants
    A1|Ada|Coat||B1
    B1|Ben|Jeans 32"|"2 Low St
    York"|A1 A2
    ||||
    A2|ada|Hat|1 High St
    """
  expect lists_from_rows(rows.replace("|", each("\t", ",", ";"))) == """
    Member: Ada
    Address: 1 High St
    A1: Coat; accepts B1
    A2: Hat; accepts nothing

    Member: Ben
    Address: 2 Low St, York
    B1: Jeans 32"; accepts A1 A2

    """
}

test "one name at two addresses isn't taken for one person" {
  text = lists_from_rows("member,address,code,garment,accepts\nSam,York,S1,Hat,\nSam,Hull,S2,Coat,")
    else panic("that's a table")
  expect read_lists(text).error_count() == 1
}

test "other text isn't taken for a table" {
  expect lists_from_rows(each("", "Member: Ada\nA1: Coat, M; accepts B1", "member,code\nAda,A1"))
    is none
}
