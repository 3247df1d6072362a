// The routes for owners, buildings and apartments.
import error
import json { Json }
import sql { Row }
import server/db { Page, Tx }
import server/http { Created }
import server/row
import server/row_ids { Id }
import server/verbs { Verbs }
import ./access { Apartments, Bearer, Buildings, Manager, Owners, Reader }
import ./inputs { Name, Paging }
import ./measures { Area }

pub fn add_routes(edit router: http.Router<Bearer>) {
  router.change("POST /owners", add_owner)
  router.read("GET /owners", list_owners)
  router.change("POST /buildings", add_building)
  router.read("GET /buildings", list_buildings)
  router.change("POST /buildings/:id/apartments", add_apartment)
  router.query("GET /buildings/:id/apartments", list_apartments)
  router.change("PUT /apartments/:id", replace_apartment)
  router.change("DELETE /apartments/:id", delete_apartment)
}

data Named is Json { name: Name }
data Owner is Json, Row { id: Id<Owners>, name: Text }

fn add_owner(manager: Manager, edit tx: Tx, new: Named) -> Created<Owner> {
  Created(
    row.required(
      tx.execute_one<Owner>(
        "insert into {access.owners(manager)} (name) values ({new.name}) returning *"
      )
    )
  )
}

fn list_owners(manager: Manager, paging: Paging) -> Page<Owner> {
  db.page<Owner>(access.owners(manager), "id", paging.page())
}

pub data Building is Json, Row { id: Id<Buildings>, name: Text }

fn add_building(manager: Manager, edit tx: Tx, new: Named) -> Created<Building> {
  Created(
    row.required(
      tx.execute_one<Building>(
        "insert into {access.buildings(manager)} (name) values ({new.name}) returning *"
      )
    )
  )
}

fn list_buildings(reader: Reader, paging: Paging) -> Page<Building> {
  db.page<Building>(access.buildings_to_read(reader), "id", paging.page())
}

// A building's whole statement is worked out in one request.
const most_apartments = 1000

data NewApartment is Json { owner_id: Int, label: Name, area: Area }

pub data Apartment is Json, Row {
  id: Id<Apartments>,
  building_id: Int,
  owner_id: Int,
  label: Text,
  area: Area,
}

fn check_owner(manager: Manager, edit tx: Tx, id: Int) {
  _ = error.check_field("owner_id", tx.find<Owner>(access.owners(manager), id), "isn't an owner")
}

fn add_apartment(manager: Manager, edit tx: Tx, id: Int, new: NewApartment) -> Created<Apartment> {
  // The lock keeps the count true, and waits for a statement that's being issued.
  _ = error.found(tx.find_for_update<Building>(access.buildings(manager), id))
  check_owner(manager, edit tx, new.owner_id)

  apartments = access.apartments(manager)
  count = row.required(tx.one<Int>("select count(*) from {apartments} where building_id = {id}"))
  if count >= most_apartments {
    fail error.conflict(
      "A building has at most {most_apartments} apartments.",
      code: "building_full",
    )
  }

  Created(row.required(tx.execute_one<Apartment>("""
    insert into {apartments} (building_id, owner_id, label, area)
    values ({id}, {new.owner_id}, {new.label}, {new.area}) returning *
    """)))
}

fn list_apartments(manager: Manager, edit tx: Tx, id: Int, paging: Paging) -> Page<Apartment> {
  _ = error.found(tx.find<Building>(access.buildings(manager), id))
  tx.page<Apartment>(access.apartments(manager).where("building_id = {id}"), "id", paging.page())
}

fn replace_apartment(manager: Manager, edit tx: Tx, id: Int, new: NewApartment) -> Apartment {
  check_owner(manager, edit tx, new.owner_id)
  error.found(tx.execute_one<Apartment>("""
    update {access.apartments(manager)}
    set owner_id = {new.owner_id}, label = {new.label}, area = {new.area}
    where id = {id} returning *
    """))
}

// The foreign keys make this a 409 while anything refers to the apartment.
fn delete_apartment(manager: Manager, edit tx: Tx, id: Int) {
  tx.must_change("delete from {access.apartments(manager)} where id = {id}")
}
