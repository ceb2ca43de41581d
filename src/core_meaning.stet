// What the core's terms mean. Only claims use this module.
//
// A function or a record isn't a value here. A term is given a request, which says what's to be
// selected from it and what that's applied to, and its answer is always a tree.
import ./core { Fold, Term }
import ./families { Kind }
import ./kernel { Library }
import ./meaning { Tree, tree_of }
import ./schema { Schema }

pub spec data Core { schema: Schema, library: Library }

pub spec data Request { label: Text? = none, arguments: List<Tree> = [] }

// What a variable stands for: a tree, or a fold's result for a child.
pub spec type Operand = tree(Tree) | child_result(Fold, scope: List<Operand>, child: Tree)

pub spec fn operands_of(trees: [Tree]) -> [Operand] { trees.map(tree => Operand.tree(tree)) }

// A definition's value. Calls and the results for children may nest `limit` deep. There's no value
// if they go deeper, or if a term is misused, as when a tree is applied or a handler is missing.
pub spec fn by_folds(core: Core, name: Str, arguments: [Tree], limit: Int) -> Tree? {
  decreases (limit, 0)

  definition = try core.library.definitions.get(name)
  if limit <= 0 or arguments.size != definition.parameters.size { return none }
  answer(core, definition.body, operands_of(arguments), Request {}, limit - 1)
}

pub spec fn answer(
  core: Core,
  term: Term,
  scope: [Operand],
  request: Request,
  limit: Int,
) -> Tree? {
  decreases (limit, weight(term))

  is_plain = request.label is none and request.arguments.size == 0
  match term {
    :variable(level) => match try scope.get(level) {
      :tree(tree) => if is_plain { tree } else { none }
      :child_result(fold, outer, child) => {
        if limit > 0 { folded(core, fold, outer, child, request, limit - 1) } else { none }
      }
    }
    :numeral(numeral) => if is_plain { tree_of(numeral) } else { none }
    :node(constructor, terms) => {
      fields = try answers(core, terms.value, scope, limit)
      if is_plain { Tree { constructor, fields } } else { none }
    }
    :call(name, terms) => {
      arguments = try answers(core, terms.value, scope, limit)
      if is_plain { by_folds(core, name, arguments, limit) } else { none }
    }
    :lambda(parameters, body) => {
      if request.label is not none or request.arguments.size != parameters.size { return none }
      answer(core, body.value, scope + operands_of(request.arguments), Request {}, limit)
    }
    :apply(function, terms) => {
      arguments = try answers(core, terms.value, scope, limit)
      if is_plain {
        answer(core, function.value, scope, Request { arguments }, limit)
      } else {
        none
      }
    }
    :record(entries) => {
      at = try entries.value.find_where(entry => request.label == entry.label)
      answer(core, entries.value[at].term, scope, Request { arguments: request.arguments }, limit)
    }
    :select(record, label) => {
      if request.label is not none { return none }
      answer(core, record.value, scope, Request { label, arguments: request.arguments }, limit)
    }
    :fold(fold, subject) => {
      node = try answer(core, subject.value, scope, Request {}, limit)
      folded(core, fold.value, scope, node, request, limit)
    }
    :named(_, inner) => answer(core, inner.value, scope, request, limit)
  }
}

pub spec fn answers(core: Core, terms: [Term], scope: [Operand], limit: Int) -> [Tree]? {
  opaque

  decreases (limit, 1 + terms.sum(each => weight(each)))

  if terms.size == 0 { return [] }
  before = try answers(core, terms[..terms.size - 1], scope, limit)
  before + [try answer(core, terms[terms.size - 1], scope, Request {}, limit)]
}

pub proof fn answers_are_each_ones(
  core: Core,
  terms: [Term],
  scope: [Operand],
  limit: Int,
  trees: [Tree],
) {
  require trees.size == terms.size
  require every at in 0..trees.size {
    answer(core, terms[at], scope, Request {}, limit) == trees[at]
  }

  decreases terms.size
  claim answers(core, terms, scope, limit) == trees

  if terms.size == 0 { return }
  answers_are_each_ones(core, terms[..terms.size - 1], scope, limit, trees[..trees.size - 1])
}

// The fold's one rule: a node's handler gets its fields, and then the results for its children.
pub spec fn folded(
  core: Core,
  fold: Fold,
  scope: [Operand],
  node: Tree,
  request: Request,
  limit: Int,
) -> Tree? {
  decreases (limit, fold_weight(fold))

  family = try core.schema.family(fold.family)
  at = try family.kinds.find_where(kind => {
    kind.owner == fold.over and kind.constructor == node.constructor
  })

  handler = try fold.handlers.get(at)
  bound = operands_of(node.fields) + child_results(family.kinds[at], fold, scope, node)
  if handler.names.size != bound.size { return none }
  answer(core, handler.body, scope + bound, request, limit)
}

// A child's result is that of the fold for its own type, with the same handlers.
pub spec fn child_results(kind: Kind, fold: Fold, scope: [Operand], node: Tree) -> [Operand] {
  kind.children.map(child => {
    tree = node.fields.get(child.field) else node
    Operand.child_result(Fold { ..fold, over: child.position }, scope, tree)
  })
}

// The weights count parts. They're only here to show that the functions above end.
spec fn weight(term: Term) -> Int {
  claim result > 0

  match term {
    :variable(_) | :numeral(_) => 1
    :node(_, terms) | :call(_, terms) => 2 + terms.value.sum(each => weight(each))
    :lambda(_, inner) | :select(inner, _) | :named(_, inner) => 1 + weight(inner.value)
    :apply(function, terms) => 2 + weight(function.value) + terms.value.sum(each => weight(each))
    :record(entries) => 1 + entries.value.sum(entry => weight(entry.term))
    :fold(fold, subject) => 1 + weight(subject.value) + fold_weight(fold.value)
  }
}

spec fn fold_weight(fold: Fold) -> Int {
  claim result > 0

  1 + fold.handlers.sum(handler => weight(handler.body))
}
