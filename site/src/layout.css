.account-buttons { flex: none; flex-wrap: nowrap }
.account-buttons a { display: flex; text-decoration: none }
