// The routes by which administrators define properties.
import error
import json { Json }
import server/http { Created, Reply, Request, Response, SignedIn }
import server/verbs { Verbs }
import ./access
import ./property { Domain, Form, Label, Property, PropertyName, Shape }
import ./state { database }

pub fn add_routes(edit router: http.Router<Text>) { router.write("POST /properties", define) }

data Definition is Json {
  name: PropertyName,
  shape: Shape,
  values: Domain,
  unit: Label? = none,
  single_valued: Bool = true,
  must_cover: Bool = false,
}

fn define(caller: SignedIn<Text>, request: Request, definition: Definition) -> Response {
  Definition { name, shape, values, unit, single_valued, must_cover } = definition
  defined = Property { form: Form { shape, single_valued }, values, unit, must_cover }
  database.write(request, caller, (state, tx) => {
    access.permit(tx, :define_properties)
    if defined.fault() is some(fault) { fail error.bad_request("{fault}", code: "bad_definition") }
    if state.properties.has(name) { fail error.conflict("that name is in use", code: "taken") }

    state.properties.insert(name, defined)
    Created(definition).respond()
  })
}
