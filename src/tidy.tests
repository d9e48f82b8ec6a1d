test "familiar fields are put first and tidied, and extensions are left alone" {
  lines: [List<u8>] = [
    "  Zone :\tB  ",
    "VACCINATION:rabies,2026,Year",
    "Intake :  2026-03-14\r",
    "diet:fish\r",
    "vaccination:  kennel cough , 2025-06 , month",
    "animal:K-1",
    "vaccination: lepto, 2025-11-02, day",
    "diet:",
    "End ",
  ]

  expect write(cards.check(cards.numbered(lines))) == """
    animal: K-1
    intake: 2026-03-14
    vaccination: rabies, 2026, year
    vaccination: kennel cough, 2025-06, month
    vaccination: lepto, 2025-11-02, day
      Zone :\tB \u{20}
    diet:fish\r
    diet:
    end\n\n
    """
}
