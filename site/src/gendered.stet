// The English words that give away a gender, and what can stand in for each.
import ./workplace { Gender }

// "Wife" and "daughter" are left out, since they're too often someone else.
// "The source" stands in for a pronoun, since "they" would need the verb to change too.
pub table GenderedWord | gender: Gender | is_pronoun: Bool | neutral: Str {
  she                  | :woman         | true             | "the source"
  her                  | :woman         | true             | "the source"
  hers                 | :woman         | true             | "the source’s"
  herself              | :woman         | true             | "themselves"
  he                   | :man           | true             | "the source"
  him                  | :man           | true             | "the source"
  his                  | :man           | true             | "the source’s"
  himself              | :man           | true             | "themselves"
  woman                | :woman         | false            | "person"
  women                | :woman         | false            | "people"
  lady                 | :woman         | false            | "person"
  ladies               | :woman         | false            | "people"
  female               | :woman         | false            | ""
  mother               | :woman         | false            | "parent"
  mothers              | :woman         | false            | "parents"
  mom                  | :woman         | false            | "parent"
  moms                 | :woman         | false            | "parents"
  grandmother          | :woman         | false            | "grandparent"
  grandmothers         | :woman         | false            | "grandparents"
  widow                | :woman         | false            | "surviving spouse"
  widows               | :woman         | false            | "surviving spouses"
  pregnant             | :woman         | false            | ""
  maternity            | :woman         | false            | "parental"
  spokeswoman          | :woman         | false            | "spokesperson"
  spokeswomen          | :woman         | false            | "spokespeople"
  businesswoman        | :woman         | false            | "businessperson"
  businesswomen        | :woman         | false            | "businesspeople"
  chairwoman           | :woman         | false            | "chair"
  chairwomen           | :woman         | false            | "chairs"
  saleswoman           | :woman         | false            | "salesperson"
  saleswomen           | :woman         | false            | "salespeople"
  waitress             | :woman         | false            | "server"
  waitresses           | :woman         | false            | "servers"
  actress              | :woman         | false            | "actor"
  actresses            | :woman         | false            | "actors"
  ms                   | :woman         | false            | "Mx"
  mrs                  | :woman         | false            | "Mx"
  man                  | :man           | false            | "person"
  men                  | :man           | false            | "people"
  gentleman            | :man           | false            | "person"
  gentlemen            | :man           | false            | "people"
  male                 | :man           | false            | ""
  father               | :man           | false            | "parent"
  fathers              | :man           | false            | "parents"
  dad                  | :man           | false            | "parent"
  dads                 | :man           | false            | "parents"
  grandfather          | :man           | false            | "grandparent"
  grandfathers         | :man           | false            | "grandparents"
  widower              | :man           | false            | "surviving spouse"
  widowers             | :man           | false            | "surviving spouses"
  paternity            | :man           | false            | "parental"
  spokesman            | :man           | false            | "spokesperson"
  spokesmen            | :man           | false            | "spokespeople"
  businessman          | :man           | false            | "businessperson"
  businessmen          | :man           | false            | "businesspeople"
  mr                   | :man           | false            | "Mx"
}
