#include <stdlib.h>
#include "lib/clusters.h"

// These types are also macros, and cgo then takes them for different types in each Go file.
#undef clusters_GroupList
#undef clusters_LinkList
#undef clusters_QuestionList
#undef clusters_Str
#undef clusters_Text
#undef clusters_TextList
