footer .danger { margin-right: auto }
