// The routes by which administrators define properties.
import error
import json { Json }
import server/http { Created, Reply, Request, Response, SignedIn }
import server/verbs { Verbs }
import ./access
import ./pipe_routes { Paging }
import ./property { Choices, Domain, Form, Label, OneOf, Property, PropertyName, Shape }
import ./state { database }

pub fn add_routes(edit router: http.Router<Text>) {
  router.write("POST /properties", define)
  router.read("GET /properties", list)
  router.read("GET /properties/:name", show)
  router.write("PATCH /properties/:name", change)
  router.write("DELETE /properties/:name", delete)
}

data Definition is Json {
  name: PropertyName,
  shape: Shape,
  values: Domain,
  unit: Label? = none,
  single_valued: Bool = true,
  must_cover: Bool = false,
}

fn definition_of(name: PropertyName, defined: Property) -> Definition {
  Property { form: Form { shape, single_valued }, values, unit, must_cover, .. } = defined
  Definition { name, shape, values, unit, single_valued, must_cover }
}

fn check_definition(defined: Property) {
  if defined.fault() is some(fault) { fail error.bad_request("{fault}", code: "bad_definition") }
}

fn define(caller: SignedIn<Text>, request: Request, definition: Definition) -> Response {
  Definition { name, shape, values, unit, single_valued, must_cover } = definition
  defined = Property { form: Form { shape, single_valued }, values, unit, must_cover }
  database.write(request, caller, (state, tx) => {
    access.permit(tx, :define_properties)
    check_definition(defined)
    if state.properties.has(name) { fail error.conflict("that name is in use", code: "taken") }

    state.properties.insert(name, Property { ..defined, defined_after: state.last_change() })
    Created(definition).respond()
  })
}

data Definitions { properties: List<Definition>, next: Text? }
Definitions is Json { writes_null = true }

fn list(_: SignedIn<Text>, request: Request, paging: Paging) -> Definitions {
  database.read(request, state => {
    page = state.properties.all()
      .page(paging.from, paging.limit, (name, each) => definition_of(name, each))
    Definitions { properties: page.items, next: page.next }
  })
}

fn show(_: SignedIn<Text>, request: Request, name: Str) -> Definition {
  database.read(request, state => {
    defined = error.found(state.properties.get(name))
    definition_of(name, defined)
  })
}

// These are the changes that leave every record and view valid.
data Changes is Json { must_cover: Bool? = none, add_choices: Choices? = none }

fn change(caller: SignedIn<Text>, request: Request, name: Str, changes: Changes) -> Response {
  database.write(request, caller, (state, tx) => {
    access.permit(tx, :define_properties)
    var changed = error.found(state.properties.get(name))
    if changes.must_cover is some(must_cover) { changed.must_cover = must_cover }
    if changes.add_choices is some(added) { changed.values = with_choices(changed.values, added) }
    check_definition(changed)
    state.properties.put(name, changed)
    http.json_of(200, definition_of(name, changed))
  })
}

fn with_choices(take values: Domain, added: Choices) -> Domain {
  :choice(one_of) =
    values else fail error.bad_request("this property has no choices", code: "bad_definition")
  choices = Choices.of(one_of.choices + added)
    else fail error.bad_request("a property has at most 1,000 choices", code: "bad_definition")

  :choice(OneOf { choices })
}

fn delete(caller: SignedIn<Text>, request: Request, name: Str) -> Response {
  database.write(request, caller, (state, tx) => {
    access.permit(tx, :define_properties)
    if not state.properties.has(name) { fail error.not_found() }
    if state.uses_property(name) {
      fail error.conflict("a pipe or a view still uses this property", code: "in_use")
    }

    state.properties.remove(name)
    http.empty(204)
  })
}
