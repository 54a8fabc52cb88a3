list_name,name,label
yes_no,yes,Yes
yes_no,no,No
