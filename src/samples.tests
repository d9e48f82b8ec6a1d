// Valid cards that the tests of reports share.

pub const vaguely_vaccinated =
  "animal: K-1 Rex\nintake: 2026-03-14\nvaccination: rabies, 2025, year\nend\n"

pub const twice_vaccinated = """
  animal: K-1 Rex
  intake: 2026-03-14
  vaccination: Rabies, 2023-03-14, day
  vaccination: dhpp, 2025-11-02, day
  end\n
  """

pub fn vaccinated_with(vaccine: Str) -> Text {
  "animal: Rex\nintake: 2026-03-14\nvaccination: {vaccine}, 2025-06-01, day\nend\n"
}
