// The English words that give away a gender, and what can stand in for each.
import ./workplace { Gender }

// "The source" stands in for a pronoun, since "they" would need the verb to change too.
pub table GenderedWord | gender: Gender | is_pronoun: Bool | neutral: Str {
  she                  | :woman         | true             | "the source"
  her                  | :woman         | true             | "the source"
  hers                 | :woman         | true             | "the source’s"
  herself              | :woman         | true             | "themselves"
  he                   | :man           | true             | "the source"
  him                  | :man           | true             | "the source"
  his                  | :man           | true             | "the source’s"
  himself              | :man           | true             | "themselves"
  woman                | :woman         | false            | "person"
  women                | :woman         | false            | "people"
  lady                 | :woman         | false            | "person"
  female               | :woman         | false            | ""
  mother               | :woman         | false            | "parent"
  mom                  | :woman         | false            | "parent"
  grandmother          | :woman         | false            | "grandparent"
  widow                | :woman         | false            | "surviving spouse"
  pregnant             | :woman         | false            | ""
  maternity            | :woman         | false            | "parental"
  spokeswoman          | :woman         | false            | "spokesperson"
  ms                   | :woman         | false            | "Mx"
  mrs                  | :woman         | false            | "Mx"
  man                  | :man           | false            | "person"
  men                  | :man           | false            | "people"
  gentleman            | :man           | false            | "person"
  male                 | :man           | false            | ""
  father               | :man           | false            | "parent"
  dad                  | :man           | false            | "parent"
  grandfather          | :man           | false            | "grandparent"
  widower              | :man           | false            | "surviving spouse"
  paternity            | :man           | false            | "parental"
  spokesman            | :man           | false            | "spokesperson"
  mr                   | :man           | false            | "Mx"
}
