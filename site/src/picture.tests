import test_tabs { css, open_tab }

test "the shelf's lemon is yellow and dimpled, and its melon is green and striped" with test_tabs {
  tab = open_tab("/")
  for (place, fill, stripes, pores) in [
    (1, "oklch(0.9 0.18 97)", "0", "0.6"),
    (5, "oklch(0.62 0.15 146)", "1", "0"),
  ] {
    ware = ".shelf > :nth-child({place})"
    expect tab.attribute(css("{ware} .skin"), "fill") == some(fill)
    expect tab.attribute(css("{ware} .stripes"), "opacity") == some(stripes)
    expect tab.attribute(css("{ware} .pores"), "opacity") == some(pores)
  }
}
