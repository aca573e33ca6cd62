expect listed([]) == ""
expect listed(["Alder"]) == "Alder"
expect listed(["Alder", "Ivel", "Hythe"]) == "Alder, Ivel and Hythe"

expect [0, 1, 2].map(count => agreeing(count, "is", "are")) == ["are", "is", "are"]
expect [1, 3_490].map(customers) == ["1 customer", "3,490 customers"]
