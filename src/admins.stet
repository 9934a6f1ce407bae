// The routes by which admins see each other. Only the settings add one.
import json { Json }
import unicode
import server/http { Request, Staff }
import server/verbs { Verbs }
import ./state { admin_role, database }

pub fn add_routes(edit router: http.Router<Text>) { router.read("GET /admins", list) }

data AdminView { name: Text }
data AdminList is Json { admins: List<AdminView> }

fn list(_: Staff<Text>, request: Request) -> AdminList {
  all_members = database.members()
  database.read(request, _ => {
    admins = all_members.list().items.filter(member => member.role >= admin_role)
    in_order = admins.sorted_by(admin => unicode.name_key(admin.name))
    AdminList { admins: in_order.map(admin => AdminView { name: admin.name }) }
  })
}
