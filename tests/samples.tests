// The numbers in the demo. They all begin with 4, and index 9 is mistyped.
pub const accounts: List<Text> = [
  "4653-1597", "4267-8531", "4777-8209", "4375-9512", "4833-8208", "4723-9858",
  "4988-2302", "4882-3883", "4775-8399", "4683-0746", "4967-1276", "4555-7879",
  "4030-4148", "4881-1688", "4488-2406", "4813-6516", "4989-1816", "4261-1505",
  "4680-4992", "4054-3729", "4944-6625", "4164-4706", "4118-7056", "4389-8532",
]
