// What the people and their rooms look like. picking.stet chooses among these cases by position, so
// adding, removing or reordering one alters how the guests and lodgers look.

pub type Hat =
  | propeller
  | bun
  | bowler
  | afro
  | toque
  | turban
  | sailor
  | feather
  | beret
  | top_hat
  | nightcap

pub type Outfit = trousers | skirt
pub type Furniture = plant | clock | piano | lamp | books

pub table Skin | color: Literal {
  fair         | "#f8d5b8"
  tan          | "#e3ac7f"
  brown        | "#b87a50"
  dark         | "#8a5535"
}

pub data Look { hat: Hat, outfit: Outfit, skin: Skin, furniture: Furniture, wall_hue: Int }

pub const player = Look {
  hat: :nightcap,
  outfit: :trousers,
  skin: :tan,
  furniture: :lamp,
  wall_hue: 235,
}
