import ./schema { TypeId }
import ./syntax

fn list(item: Type) -> Type { :applied(TypeId(0), Frozen.of([item])) }

test "an unknown gets the signature's variable, or stays open, or is a mistake" {
  schema = Schema(syntax.parse("data List = Nil").types)
  var inference = Inference(["a"])
  [known, open] = inference.fresh(2) else panic("two")
  inference.equate(schema, 0, list(list(:variable(0))), list(known))
  expect inference.solve(0).first_items(3) == [:variable(0), list(:variable(0)), open]
  expect inference.equate(schema, 7, known, list(list(open))) fails source.Problem {
    at: 7,
    message: "expected the type `List a`, but this has the type `List (List _)`",
  }

  inference.equate(schema, 0, open, list(open))
  expect inference.solve(9) fails source.Problem { at: 9, .. }
}
