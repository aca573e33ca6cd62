expect listed([]) == ""
expect listed(["Alder"]) == "Alder"
expect listed(["Alder", "Ivel", "Hythe"]) == "Alder, Ivel and Hythe"
